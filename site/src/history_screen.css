.history { max-width: 48rem }
.history li { align-items: center }

.answer { --gap: 0.6rem; align-content: start; justify-items: start; align-items: start; min-width: 0; outline: 0 }
.answer h3 { font-size: 1.3rem }
.answer p { margin: 0; overflow-wrap: anywhere }
.answer .row { --gap: 0.5rem; margin-top: 0.25rem }

.new-painting { display: grid; grid-template-columns: repeat(auto-fit, minmax(10rem, 1fr)); align-items: start; gap: 0.75rem }

/* This lines the button up with the fields, below their labels. */
.new-painting > button { margin-top: calc(1lh + 0.5rem) }

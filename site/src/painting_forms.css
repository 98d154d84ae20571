.new-painting { display: grid; align-items: start; gap: 0.75rem; max-width: none }

@media (width >= 56rem) {
  .new-painting { grid-template-columns: 1.2fr 1.2fr 1fr 1fr auto }

  /* This lines the button up with the fields, below their labels. */
  .new-painting > button { margin-top: calc(1lh + 0.375rem) }
}

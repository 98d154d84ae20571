.own { display: grid; grid-template-columns: minmax(0, 2fr) minmax(0, 3fr); gap: 1.5rem }

.own + .everyone { margin-top: 2rem }

.painters {
  display: grid;
  grid-template-columns: repeat(auto-fill, minmax(min(26rem, 100%), 1fr));
  gap: 1rem;
  align-items: start;
}

.painter { --gap: 0.5rem }
.painter h3 { font-size: 1.1rem }

@media (width < 56rem) {
  .own { grid-template-columns: minmax(0, 1fr) }
  .own > :global(:last-child) { order: -1 }
}

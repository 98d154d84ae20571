.arranger { display: grid; grid-template-columns: minmax(0, 21rem) minmax(0, 1fr); gap: 1.5rem; align-items: start }
.order { --gap: 0.6rem }
.preview { --spread-width: 9.5rem; --spread-gap: 0.9rem }

.painting-row { display: flex; flex: 1; flex-wrap: wrap; align-items: center; min-width: 0 }
.painting-row > div { display: grid; flex: 1; min-width: 0; overflow-wrap: anywhere }
.painting-row :global(.request) { flex-basis: 100%; margin-bottom: 0.25rem; font-size: 0.9em }

@media (width < 56rem) {
  .arranger { grid-template-columns: minmax(0, 1fr) }
}

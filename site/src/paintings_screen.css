.arranger { display: grid; grid-template-columns: minmax(0, 21rem) minmax(0, 1fr); gap: 1.5rem; align-items: start }
.order { --gap: 0.6rem }
.preview { --spread-width: 9.5rem; --spread-gap: 0.9rem }

.painting-row { display: flex; flex: 1; flex-wrap: wrap; align-items: center; min-width: 0 }
.painting-row > div { display: grid; flex: 1; min-width: 0; overflow-wrap: anywhere }
.painting-row :global(.request) { flex-basis: 100%; margin-bottom: 0.25rem; font-size: 0.9em }

.draft-bar {
  position: sticky;
  bottom: 1rem;
  z-index: 2;
  display: flex;
  flex-wrap: wrap;
  align-items: center;
  justify-content: end;
  gap: 0.5rem 0.75rem;
  padding: 0.75rem 1rem;
  border: 1px solid var(--gold);
  border-radius: var(--radius);
  background: var(--card);
  box-shadow: 0 6px 24px #0004;
}

.draft-bar p { flex: 1 1 18rem; max-width: none; max-height: 5lh; overflow: auto; margin: 0 }

@media (width < 56rem) {
  .arranger { grid-template-columns: minmax(0, 1fr) }
  .draft-bar { bottom: 5rem }
}

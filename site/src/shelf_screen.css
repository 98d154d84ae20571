.shelf {
  display: grid;
  grid-template-columns: repeat(auto-fill, minmax(min(24rem, 100%), 1fr));
  gap: 1.25rem;
  padding: 0;
  list-style: none;
}

.album { display: flex; gap: 1.25rem; height: 100%; color: inherit; text-decoration: none }
.album:hover { border-color: var(--gold) }
.album > .stack { --gap: 0.35rem; flex: 1; min-width: 0; justify-content: center; align-items: start }
.album h2 { font-size: 1.3rem }

.binding {
  display: grid;
  place-items: center;
  flex: none;
  width: 6.5rem;
  height: 9.5rem;
  border-radius: 3px;
  background: var(--leather);
  outline: 3px double var(--gold);
  outline-offset: -0.6rem;
  box-shadow: 0 3px 8px #0004;
}

.binding :global(svg) { width: 4.25rem }

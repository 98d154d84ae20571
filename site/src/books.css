.books { display: grid; grid-template-columns: 1fr 1fr; gap: clamp(0.5rem, 2vw, 1.5rem); align-items: start }

.book {
  min-width: 0;
  padding: clamp(0.5rem, 1.6vw, 1.25rem);
  border-radius: var(--radius);
  background: var(--desk);
}

.heading { display: flex; flex-wrap: wrap; align-items: baseline; gap: 0 0.75rem; margin-bottom: 1rem }
.heading h2 { font-size: 1.15rem }
.heading p { display: flex; align-items: center; gap: 0.4rem; font-size: 0.8rem }

ol {
  display: grid;
  grid-template-columns: repeat(auto-fill, minmax(min(var(--spread-width, 13.5rem), 100%), 1fr));
  gap: var(--spread-gap, 1.4rem);
  margin: 0;
  padding: 3px;
  list-style: none;
}

li { break-inside: avoid }

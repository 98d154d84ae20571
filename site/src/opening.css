.both {
  display: grid;
  grid-template-columns: repeat(auto-fit, minmax(min(15rem, 100%), 1fr));
  gap: 1rem 1.5rem;
  padding: 1.25rem 1.25rem 0.75rem;
  border-radius: var(--radius);
  background: var(--desk);
}

figure { margin: 0 }
figcaption { margin-top: 0.75rem; font-size: 0.85rem; text-align: center }

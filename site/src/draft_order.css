.draft-bar {
  position: sticky;
  bottom: 1rem;
  z-index: 2;
  display: flex;
  flex-wrap: wrap;
  align-items: center;
  justify-content: end;
  gap: 0.5rem 0.75rem;
  padding: 0.75rem 1rem;
  border: 1px solid var(--gold);
  border-radius: var(--radius);
  background: var(--card);
  box-shadow: 0 6px 24px #0004;
}

.draft-bar p { flex: 1 1 18rem; max-width: none; max-height: 5lh; overflow: auto; margin: 0 }

@media (width < 56rem) {
  .draft-bar { bottom: 5rem }
}

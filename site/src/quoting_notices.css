.quoting { display: grid; gap: 0.5rem; margin-top: 0.4rem }
.quoting p { flex: 1 1 18rem; margin: 0; white-space: pre-line; overflow-wrap: anywhere }

/* The foot of the window is left for Stet's own notices. */
.floating {
  position: fixed;
  top: 4rem;
  inset-inline: 1rem;
  z-index: 20;
  max-width: 32rem;
  max-height: 50dvh;
  overflow: auto;
  margin-inline: auto;
  border-radius: var(--radius);
  background: var(--card);
  box-shadow: 0 6px 24px #0004;
}

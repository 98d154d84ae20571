h1 { display: flex; flex-wrap: wrap; align-items: baseline; gap: 0 0.6em }
.other { color: var(--muted-foreground); font-size: 0.8em; font-weight: 400 }

.screens { display: flex; flex-wrap: wrap; gap: 0 clamp(0.7rem, 2.8vw, 1.5rem); box-shadow: inset 0 -1px var(--border) }

.screens a {
  display: flex;
  align-items: center;
  justify-content: center;
  gap: 0.4rem;
  padding-block: 0.55rem;
  border-bottom: 2px solid transparent;
  color: var(--muted-foreground);
  font-weight: 500;
  text-decoration: none;
  white-space: nowrap;
}

.screens a:hover { color: var(--foreground) }
.screens a[aria-current] { border-color: var(--gold); color: var(--foreground) }

/* Where one row is too narrow for the links, they go in threes. Five need less room than six. */
@media (width < 36rem) {
  .screens:has(a:nth-of-type(6)) { display: grid; grid-template-columns: repeat(3, 1fr) }
}

@media (width < 24rem) {
  .screens { display: grid; grid-template-columns: repeat(3, 1fr) }
}

.state { --gap: 0.75rem }

.badge { white-space: nowrap }

.seal {
  position: absolute;
  top: 0.3em;
  right: 0.3em;
  display: grid;
  place-items: center;
  width: 1.8em;
  height: 1.8em;
  border: 1.5px solid #fffaf0;
  border-radius: 50%;
  background: #5d5850;
  color: #fff;
}

.seal :global(svg) { width: 1.1em; height: 1.1em; stroke-width: 2.75 }
.seal-success { background: #1c7a45 }
.seal-warning { background: #a85f00 }
.seal-danger { background: #b3261e }

.progress { gap: 0.3rem; width: 10rem; color: var(--muted-foreground); font-weight: 400 }
.legend { --gap: 0.4rem }

.other { margin-inline-start: 0.4em; color: var(--muted-foreground); font-size: 0.8em; font-weight: 400 }

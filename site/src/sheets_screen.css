.gathering { display: grid; gap: 1rem }
.gathering + .gathering { margin-top: 1.25rem; padding-top: 1rem; border-top: 1px solid var(--gold) }
.gathering h3 { margin: 0; font-size: 1rem }

/* A sheet's two sides are next to each other if there's room. */
.sides { display: grid; grid-template-columns: repeat(auto-fit, minmax(min(11rem, 100%), 1fr)); gap: 0.5rem 1rem; break-inside: avoid }

figure { margin: 0 }
figcaption { margin-top: 0.4rem; font-size: 0.8rem; text-align: center }

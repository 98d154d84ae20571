.account { display: flex; align-items: center; gap: 0.5rem; color: inherit; text-decoration: none }

.door { display: grid; grid-template-columns: 1fr 1fr; min-height: 100dvh }
.door > main { width: min(24rem, 100% - 2rem); margin: auto; padding-block: 2rem }

.door > aside {
  display: grid;
  place-content: center;
  justify-items: center;
  gap: 1rem;
  padding: 3rem;
  background: var(--lapis);
  color: var(--paper);
  text-align: center;
  outline: 3px double var(--gold);
  outline-offset: -1.25rem;
}

.door > aside p { max-width: 26rem; margin: 0; text-wrap: balance }
.door .rosette { width: min(18rem, 28vw) }
.door .name { font: 2.25rem/1.2 var(--font-heading) }

@media (width < 48rem) {
  .door { grid-template: auto 1fr / 1fr }
  .door .name { font-size: 1.6rem }
}

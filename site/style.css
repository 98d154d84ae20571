@import "stet/look";

/* The colors are a miniature painter's: lapis, gold leaf and burnished paper. */
@palette { color: #24479c; gray: warm }

:root {
  --radius: 0.4rem;
  --font-persian: Vazirmatn, "Noto Naskh Arabic", "Geeza Pro", Tahoma, "DejaVu Sans", sans-serif;
  --font-heading: "Iowan Old Style", "Palatino Linotype", Palatino, Georgia, "Liberation Serif", var(--font-persian);
  --background: light-dark(#faf6ec, #17161a);
  --lapis: #1d3577;
  --gold: #c39a3e;
  --paper: #f6ecd4;
  --ink: #35291a;
  --leather: #6b2a22;
  --desk: light-dark(#ece4d2, #242228);
}

:lang(fa) { font-family: var(--font-persian) }
h1, h2, h3 { font-family: var(--font-heading); overflow-wrap: anywhere }
h2 { font-size: 1.25rem }
.list small { white-space: normal }
.brand { font-family: var(--font-heading) }

.signed-out { visibility: hidden }
.sign-in-again { width: 26rem; border: 0; background: none; box-shadow: none }
.sign-in-again[open] { display: grid; gap: 1rem }
.sign-in-again > .row { order: -1 }
.sign-in-again::backdrop { background: var(--background) }

/* An icon that points forward or back. */
[dir=rtl] .mirrored { scale: -1 1 }

/* What a painter wrote when they asked for a change. */
.request {
  margin: 0.25rem 0 0;
  padding: 0.15rem 0.75rem;
  border-inline-start: 3px solid var(--destructive);
  color: var(--foreground);
  white-space: pre-wrap;
  overflow-wrap: anywhere;
}

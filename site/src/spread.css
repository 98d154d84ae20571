/* Everything is measured in shares of the spread's width, so one diagram serves at any size. */
.spread {
  position: relative;
  container-type: inline-size;
  display: grid;
  grid-template-columns: 1fr 1fr;
  border-radius: 2px;
  color: var(--ink);
  box-shadow: 0 0 0 3px var(--leather), 0 4px 10px 2px #0003;
  print-color-adjust: exact;
}

.page {
  position: relative;
  display: grid;
  min-width: 0;
  height: calc(54cqw + 4.8em);
  background: var(--paper);
  font-size: clamp(0.66rem, 4.3cqw, 1.05rem);
  line-height: 1.25;
  text-align: center;
}

.page.left { background-image: linear-gradient(to left, #4a330f38, transparent 9%) }
.page.right { background-image: linear-gradient(to right, #4a330f38, transparent 9%) }
.page.cover { background: var(--leather); color: #f0d9b5; outline: 1px solid var(--gold); outline-offset: -3cqw }

/* A sheet has no cover around it, and only a crease where it will be folded. */
.spread.unfolded { box-shadow: 0 0 0 1px #4a330f55, 0 1px 4px #0003 }
.unfolded .page { background-image: none }
.unfolded .page.right { box-shadow: inset 1px 0 #4a330f38 }

.note { place-self: center; padding-inline: 5cqw; font-style: italic }
.note:lang(fa) { font-style: normal }
.blank { color: #75664c }

/* The stitches in a gathering's middle fold. */
.thread { position: absolute; inset-block: 2cqw; left: calc(50% - 1px); border-left: 2px dashed var(--leather); pointer-events: none }

/* A gathering's beginning is marked under its first page, with a line that drops from the fold. */
.mark { box-sizing: border-box; max-width: none; margin: 0; padding-top: 0.5rem; color: var(--muted-foreground); font-size: 0.72rem; line-height: 1.25 }
.mark.middle { text-align: center }
.mark.begins { width: 50%; margin-left: 50%; padding-left: 0.3rem; border-left: 2px solid var(--gold); text-align: left }
.mark.begins.on-left { margin-left: 0; margin-right: 50%; padding-left: 0; padding-right: 0.3rem; border-left: 0; border-right: 2px solid var(--gold); text-align: right }

.folio { position: absolute; bottom: 1.2cqw; color: #75664c; font-size: 0.85em }
.left .folio { left: 2.2cqw }
.right .folio { right: 2.2cqw }

.frontispiece { display: grid; place-content: center; justify-items: center; gap: 3cqw; padding: 4cqw }
.frontispiece :global(svg) { width: 34cqw }
.small-rosette :global(svg) { width: 14cqw }

.plate { display: grid; grid-template-rows: 48cqw auto auto; align-content: start; min-width: 0; padding-top: 4cqw; color: inherit; text-decoration: none }
.plate:hover .title { text-decoration: underline }
.title, .credit { overflow: hidden; margin-inline: 3cqw }
.frontispiece .title { margin: 0; -webkit-line-clamp: 3 }

.title {
  display: -webkit-box;
  -webkit-box-orient: vertical;
  -webkit-line-clamp: 2;
  margin-top: 1.6cqw;
  font-family: var(--font-heading);
  font-weight: 600;
  overflow-wrap: anywhere;
}

.credit { color: #6b5a3e; font-size: 0.85em; white-space: nowrap; text-overflow: ellipsis }
.title:lang(fa) { font-family: var(--font-persian); font-size: 0.92em; line-height: 1.35 }

.frame { position: relative; overflow: hidden; margin-inline: 5cqw; border: 0.9cqw solid var(--gold) }
.art { position: absolute; inset-block: 0; left: 0; width: 100% }
.art > :global(*) { display: block; width: 100%; height: 100% }
.art img { background: #e6d6ae; object-fit: contain }

/* The two halves meet in the gutter. */
.part-left .frame { margin-right: 0; border-right: 0 }
.part-right .frame { margin-left: 0; border-left: 1px dashed var(--paper) }
.part-left .art { width: 200% }
.part-right .art { width: 200%; left: -100% }

.half {
  position: absolute;
  bottom: 0;
  padding: 0.1em 0.5em;
  background: #221a10cc;
  color: #fff7e3;
  font-size: 0.8em;
}

.part-left .half { left: 0 }
.part-right .half { right: 0 }

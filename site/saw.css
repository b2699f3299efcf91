/* The recut summary, which is read from an arm's length away, or on paper. */
.saw { display: grid; gap: 2rem; align-items: start; grid-template-columns: minmax(0, 1fr) }
.stocks { display: grid; gap: 1.25rem; outline: none }
.stock { display: block; background: var(--card); border: 1px solid var(--border); border-radius: var(--radius); overflow: hidden }
.stock-heading { padding: .65rem 1rem; background: var(--muted) }
.stock-heading h2 { margin: 0 }
.swatch { width: 1.4rem; height: 1.4rem; background: var(--wood); border: 1px solid #0006; border-radius: 3px }

.ticket { display: grid; gap: .6rem 1.25rem; padding: .85rem 1rem; border-top: 1px solid var(--border); break-inside: avoid }
.stock > * { margin: 0 }
.ticket p { margin: 0 }
.ticket .job { margin-bottom: .25rem; font-size: .9rem; color: var(--muted-foreground) }
.ticket .job b { color: var(--foreground) }
.ticket > button { min-height: 2.75rem }
.cuts, .why { margin: 0; padding: 0; list-style: none }
.cuts li { display: grid; grid-template-columns: auto minmax(0, 1fr); align-items: baseline; gap: 0 .75rem; margin: 0 }
.cuts .size { min-width: 7.25rem; font-size: 1.25rem; font-weight: 700; font-variant-numeric: tabular-nums }
.cuts.set { padding-inline-start: .65rem; border-inline-start: 3px dashed var(--primary-text) }
.cuts.set .size { min-width: 6.4rem }
.corrected { grid-column: 1 / -1; font-size: .85rem; font-weight: 600; color: light-dark(#855400, #ffd75e) }
.ticket .in-sequence { margin-top: .25rem; font-size: .85rem; font-weight: 600; color: var(--primary-text) }
.why { display: grid; gap: .35rem; align-content: start; font-size: .9rem; overflow-wrap: anywhere }
.why li { margin: 0 }
.why small { display: block; color: var(--muted-foreground) }

.recut-question { overflow-wrap: anywhere }
.recut-question h2 { outline: none }
.asked-parts { display: grid; gap: .5rem; margin: 0; padding: 0; list-style: none }
.asked-parts :is(li, p) { margin: 0 }

@media (min-width: 42rem) {
  .ticket { grid-template-columns: minmax(0, 5fr) minmax(0, 3fr) auto; align-items: start }
}
@media screen and (min-width: 62rem) {
  .saw { grid-template-columns: minmax(0, 1fr) 17rem }
}
@media screen {
  .paper-only { display: none }
}
@media print {
  .screen-only { display: none }
  main:has(.saw) { padding-bottom: 0 }  /* It could take a page of its own. */
  .saw, .stocks { display: block }  /* A grid loses its gaps where it's broken across pages. */

  /* A table's header is repeated on each page, even in the middle of a long entry. Not every
     browser does that, so each entry names its sheet too. */
  .stock { display: table; table-layout: fixed; width: 100%; margin-bottom: 1.25rem }
  .running-head { display: table-header-group; break-inside: avoid; break-after: avoid }
}

/* A cabinet's screen, and the entries that several screens show. */
.neighbors { display: flex; flex-wrap: wrap; gap: .3rem }
.neighbors a {
  min-width: 2.6rem; padding: .45rem .5rem; text-align: center; font-weight: 600;
  color: inherit; text-decoration: none; border: 1px solid var(--border); border-radius: var(--radius);
}
.neighbors a:hover { background: var(--muted) }
.neighbors a.waiting { box-shadow: inset 0 -3px var(--destructive) }
.neighbors a[aria-current] { color: var(--primary-foreground); background: var(--primary) }

.bench { display: grid; gap: 1.5rem; align-items: start; grid-template-columns: minmax(0, 1fr) }
.bench > aside { display: grid; gap: 1rem }
.parts-key .row-link { white-space: normal; text-align: start }
/* On a phone, or beside the panel on a tablet, each row is a card. Its number, name and state go
   over its size and its sheet. Elsewhere five columns fit, though `in-pane` would still make cards. */
.parts-key { container-name: none }
@media screen and (width <= 48rem), screen and (56rem <= width < 75rem) {
  .parts-key { container-name: data-table }
  .parts-key td:nth-child(1) { flex: 0 0 1.5rem }
  .parts-key td:nth-child(2) { flex: 1 1 0; font-weight: 600 }
  .parts-key td:nth-child(3) { flex: 0 0 6rem }
  .parts-key td:nth-child(4) { flex: 1 1 0 }
}
.hint { display: grid; gap: .25rem; padding: 1rem; border: 1px dashed var(--input); border-radius: var(--radius) }

.part-panel { --gap: .75rem; padding: 1rem; margin: 0; outline: none }
.part-panel.with-messages { display: flex; flex-direction: column; gap: 0; padding: 0 }
.panel-body { --gap: .75rem; min-height: 0; margin: 0; padding: 1rem; overflow-y: auto }
.part-panel .heading { display: flex; gap: .75rem; align-items: start }
.part-panel hgroup { flex: 1 }
.part-panel hgroup p { font-size: .875rem }
.part-panel .balloon-number {
  display: grid; place-items: center; flex: none; width: 2.25rem; height: 2.25rem; border-radius: 50%;
  font-weight: 700; color: var(--primary-foreground); background: var(--primary);
}
.part-panel form { gap: .75rem }
.part-panel .primary { position: sticky; bottom: 0; width: 100%; min-height: 3rem; box-shadow: 0 .5rem 0 .75rem var(--card) }
.notice, .hint, .reports p { margin: 0 }
.notice { padding: .6rem .75rem; font-size: .9rem; background: var(--muted); border-radius: var(--radius) }
.notice.matched { background: light-dark(#fff1c4, #433612) }

/* Why a report wasn't saved. Nothing else floats at the foot of the window while a panel is open. */
.messages { position: sticky; bottom: 0; flex: none; max-height: 50dvh; overflow-y: auto; border-radius: 0 0 var(--radius) var(--radius) }
.message {
  display: flex; gap: .75rem; align-items: center; justify-content: space-between; padding: .6rem 1rem;
  font-size: .9rem; font-weight: 600; overflow-wrap: anywhere; background: color-mix(in srgb, var(--destructive) 18%, var(--card));
}
.message.minor { padding-block: .25rem; font-size: .8rem; font-weight: 400; background: var(--muted) }
.message p { margin: 0 }
.message button { flex: none; overflow-wrap: normal }
.unsent:not(.messages *) { position: sticky; top: 0; z-index: 45 }
/* While a panel is open, the warning is only in its foot, and toasts move to the top. These two rules
   need .unsent and .toast-corner to be earlier siblings of .shell, as src/layout.stet draws them. */
.unsent:has(~ .shell .messages) { display: none }
.toast-corner:has(~ .shell .messages) .toasts { --toasts-inset: .5rem 1rem auto auto }

.corrections { display: grid; gap: .4rem; margin: 0; padding: 0; font-size: .875rem; list-style: none }
.corrections li { margin: 0; padding-inline-start: .6rem; border-inline-start: 3px solid var(--border) }
.corrections small { display: block; color: var(--muted-foreground) }

.causes { display: grid; grid-template-columns: 1fr 1fr; gap: .35rem; padding: 0; border: 0 }
.causes label {
  display: flex; align-items: center; gap: .45rem; min-height: 2.75rem; padding: .25rem .5rem;
  font-size: .875rem; line-height: 1.15; border: 1px solid var(--border); border-radius: var(--radius); cursor: pointer;
}
.causes label:has(:checked) { border-color: var(--primary); background: color-mix(in srgb, var(--primary) 14%, transparent) }

@media (min-width: 56rem) {
  .bench { grid-template-columns: minmax(0, 1fr) 24rem; grid-template-rows: auto 1fr }
  .bench > * { grid-column: 1 }
  .bench > aside { grid-column: 2; grid-row: 1 / span 2 }
  .bench > aside:has(.part-panel) { position: sticky; top: 4.25rem }
  .part-panel { max-height: calc(100dvh - 5rem) }
}

/* With no room beside the drawing, the form rises over the bottom of the screen. */
@media (width < 56rem) {
  .part-panel {
    position: fixed; inset: auto 0 0; z-index: 50; max-height: 90dvh;
    background: var(--card); border-radius: 1rem 1rem 0 0; box-shadow: 0 -6px 30px #0005;
  }
  .neighbors { flex-wrap: nowrap; max-width: 100%; overflow-x: auto }
  .neighbors a { flex: none }
  .bench .plate { padding: .5rem }
}

.entry { --gap: .6rem; padding: 1rem }
.entry-parts, .reports { display: grid; gap: .2rem; margin: 0; padding: 0; list-style: none }
.entry-parts li { display: flex; justify-content: space-between; align-items: baseline; gap: 1rem; margin: 0 }
.entry-parts .cut { margin: 0; font-size: .875rem }
.entry-parts a { color: inherit; text-decoration: none }
.entry-parts a:hover { text-decoration: underline }
.reports { gap: .5rem }
.reports li { display: flex; align-items: start; gap: .5rem; margin: 0; padding-top: .5rem; font-size: .9rem; border-top: 1px solid var(--border) }
.reports li > div { flex: 1; min-width: 0 }
.reports small { display: block; color: var(--muted-foreground) }
.reports .withdrawn p { color: var(--muted-foreground); text-decoration: line-through }

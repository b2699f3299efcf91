/* The finisher's screen. */
.dont-spray { font-size: 1.15rem; font-weight: 600; color: var(--foreground) }
.holds:empty { display: none }
.holds { display: grid; gap: 1rem }
.hold { --elevation-height: 14rem; display: grid; gap: .75rem 1.5rem; padding: 1rem }
.hold > * { margin: 0 }
.hold .plate { display: grid; align-content: center; padding: .5rem }
.hold .elevation { min-width: 0 }
.hold .owed-count { display: none }
.hold h2 { margin: 0 0 .5rem }
.hold h2 small { font-size: .9rem; font-weight: 400; color: var(--muted-foreground) }
.hold .reports { align-content: start }
.hold .reports li:first-child { padding-top: 0; border: 0 }

.held-fronts { display: grid; gap: .3rem; margin: 0; padding: 0; list-style: none }
.held-fronts li { display: grid; margin: 0; padding: .35rem .65rem; border-radius: var(--radius) }
.held-fronts .spoiled { background: light-dark(#fbdcd7, #54201a) }
.held-fronts .called_back { background: light-dark(#ffeaa6, #4d3c0e) }
.changed-front { margin-bottom: .35rem; padding: .35rem .65rem; background: light-dark(#ffeaa6, #4d3c0e); border-radius: var(--radius) }
.changed-front dl { display: grid; grid-template-columns: minmax(0, 1fr); gap: 0 .75rem; margin: 0; font-size: .9rem }
.changed-front :is(dt, dd) { margin: 0; color: inherit; font-size: inherit }
.changed-front dt { font-style: italic }
.scrap { margin: .15rem 0 0; font-size: .9rem; font-weight: 600 }

@media (min-width: 38rem) {
  .changed-front dl { grid-template-columns: 6rem minmax(0, 1fr) }
  .hold { grid-template-columns: minmax(0, 2fr) minmax(0, 3fr) }
  .hold .reports { grid-column: 1 / -1 }
}
@media (min-width: 56rem) {
  .hold .reports { grid-column: auto }
  .hold { grid-template-columns: minmax(0, 5fr) minmax(0, 6fr) minmax(0, 5fr) }
}

/* The drawings are ink on paper, even in dark mode. */
:root { --ink: #26221c; --thread: #1d4f7c }
.plate {
  margin: 0;
  padding: 1rem;
  color: var(--ink);
  background: #fcfaf3;
  border: 1px solid #b9b09c;
  border-radius: var(--radius);
}
.plate .scroller { overflow-x: auto }
.plate figcaption { margin-top: .5rem; font-size: .875rem; color: #5d5647 }

.piece { --wood: #f1e6cd; --mark: var(--ink) }
.piece.white_oak { --wood: #e6cd9f }
.piece.walnut { --wood: #b59473 }
.piece.cherry { --wood: #d9a583 }
.piece.mdf { --wood: #cfd9cf }
.piece.birch_ply { --wood: #f6edd7 }
.piece.melamine { --wood: #fff }
.piece.spoiled { --wood: #f0968a; --mark: #a3190b }
.piece.called_back { --wood: #ffd75e; --mark: #855400 }

.face, .edge, .grain, .strike, .thread, .knot, .outline, .plinth, .counter, .leader {
  vector-effect: non-scaling-stroke;
  stroke-linejoin: round;
}
.face { fill: var(--wood); stroke: var(--mark); stroke-width: 1.2 }
.edge { fill: color-mix(in srgb, var(--wood) 72%, #4a3b22); stroke: var(--mark); stroke-width: .8 }
.grain { fill: none; stroke: #4a2f10; stroke-opacity: .26; stroke-width: .8 }
.strike { stroke: var(--mark); stroke-width: 1.8 }
.thread, .knot { fill: none; stroke: var(--thread); stroke-linecap: round; pointer-events: none }
.thread { stroke-width: 2; stroke-dasharray: 5 4 }
.knot { stroke-width: 8 }

.legend { display: flex; flex-wrap: wrap; gap: .25rem 1.25rem; margin: 0; padding: 0; font-size: .875rem; list-style: none }
.legend li { display: flex; align-items: center; gap: .4rem; margin: 0 }
.legend .owed-sample { color: light-dark(#a3190b, #f0968a) }
.legend svg { --thread: light-dark(#1d4f7c, #8dbdea); width: 1.5rem; overflow: visible }
main > .legend { margin-bottom: 1.5rem }

.elevation { display: block; width: 100%; min-width: var(--least-width); max-height: var(--elevation-height, 30rem) }
.elevation text { font: 600 100px var(--font-sans); text-anchor: middle; dominant-baseline: central; fill: var(--ink) }
.elevation tspan { dominant-baseline: central }
.elevation .plinth { fill: #d8d2c2; stroke: var(--ink); stroke-width: .8 }
.elevation .counter { fill: var(--ink); stroke: var(--ink) }
.elevation .outline { fill: transparent; stroke: var(--ink); stroke-width: 1.5 }
.elevation .cabinet { outline: none; text-decoration: none }
.elevation .cabinet:is(:hover, :focus-visible) .outline { fill: #1d4f7c26; stroke: var(--thread); stroke-width: 3 }
.elevation .waiting > text { fill: #a3190b; font-weight: 800 }
.elevation .extra-number {
  font-size: 90px; stroke: var(--wood); stroke-width: 28; stroke-linejoin: round; paint-order: stroke; pointer-events: none;
}

.exploded { display: block; width: 100%; max-height: min(70dvh, 42rem); user-select: none }
.face[data-side=top] { fill: color-mix(in srgb, var(--wood) 70%, #fff) }
.face[data-side=right] { fill: color-mix(in srgb, var(--wood) 88%, #8a6d3b) }
.exploded .piece { cursor: pointer }
.exploded .assembly { stroke: #8a8270; stroke-width: .7; stroke-dasharray: 9 3 2 3; vector-effect: non-scaling-stroke }
.exploded .piece:hover .face { fill: color-mix(in srgb, var(--wood) 75%, #5aa2e6) }
.exploded .companion .face { stroke: var(--thread); stroke-width: 3; stroke-dasharray: 7 4 }
.exploded .chosen :is(.face, .edge) { stroke: var(--thread); stroke-width: 3.5; stroke-dasharray: none }
.exploded .chosen.sound .face { fill: #a9cdf0 }

.balloon { outline: none }
.balloon.sound { --wood: #fff }
.balloon .leader { stroke: var(--ink); stroke-width: .9; pointer-events: none }
.balloon .anchor { fill: var(--ink); pointer-events: none }
.balloon .ring { fill: var(--wood); stroke: var(--mark); stroke-width: 1.3; vector-effect: non-scaling-stroke }
.balloon text { fill: var(--ink); font-weight: 700; text-anchor: middle; dominant-baseline: central }
.balloon:is(:hover, :focus-visible) .ring { stroke: var(--thread); stroke-width: 4 }
.balloon[aria-pressed=true] .ring { fill: var(--thread); stroke: var(--thread) }
.balloon[aria-pressed=true] text { fill: #fff }

.loose-panels { display: grid; gap: .25rem; grid-template-columns: repeat(auto-fill, 3.75rem); align-content: center }
.loose-panels button { display: block; width: 3.75rem; padding: 0; text-align: center }
.loose-panels small { display: block; overflow: hidden; font-size: .7rem; text-overflow: ellipsis; white-space: nowrap }
@media (min-width: 42rem) {
  .with-extras { display: grid; gap: .5rem; grid-template-columns: minmax(0, 1fr) auto }
  .loose-panels { grid-auto-flow: column; grid-template: repeat(7, auto) / none }
}

.picking .cabinet { pointer-events: none }
.pick { fill: transparent; cursor: pointer; outline: none }
.pick:is(:hover, :focus-visible) { fill: #5aa2e655; stroke: var(--thread); stroke-width: 10 }
.pick[aria-checked=true] { fill: #5aa2e6aa }

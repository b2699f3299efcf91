@import "stet/look";
@import "./drawing.css";
@import "./bench.css";
@import "./saw.css";
@import "./booth.css";

/* Drafting ink on warm paper. Red and amber are kept for parts that have to be recut. */
@palette { color: #24557f; gray: warm }

:root {
  --radius: 6px;
  --font-size: 16px;
  --font-heading: "Iowan Old Style", Charter, "Bitstream Charter", Georgia, serif;
}

/* These show names that people typed, which may be one long word. */
hgroup, .list li > div, .delivered a, .ticket .job, .hold h2, .entry .row small, .reports, .corrections, .notice,
.entry-parts a, .parts-key .row-link, .cuts li, .held-fronts b, dialog h2 { overflow-wrap: anywhere }
.unbroken { white-space: nowrap }

.count {
  min-width: 1.3rem; padding: 0 .35rem; font-size: .75rem; font-weight: 700; line-height: 1.3rem; text-align: center;
  color: #fff; background: #b42314; border-radius: 1rem;
}
.shell > header nav a { position: relative }
@media (width <= 48rem) {
  .count { position: absolute; top: .15rem; inset-inline-start: calc(50% + .5rem) }
}

.who { display: grid; text-align: start; line-height: 1.15 }
.who span { max-width: 6rem; overflow: clip visible; text-overflow: ellipsis; white-space: nowrap }
.who small { color: var(--muted-foreground); font-weight: 400 }
@media (width >= 64rem) {
  .who span { max-width: 14rem }
}

.kitchens { display: grid; gap: 2rem 1.5rem; grid-template-columns: repeat(auto-fill, minmax(min(100%, 28rem), 1fr)) }
.kitchen { --elevation-height: 20rem; --gap: .6rem; min-width: 0 }
.kitchen h2 a { color: inherit }

.measures { display: grid; gap: .75rem; grid-template-columns: 1fr 1fr }
.matching { align-items: center; margin-bottom: .75rem }
.matching p { flex: 1 1 16rem; margin: 0; font-size: 1rem }

.recent-causes { margin-bottom: 1.75rem }
.recent-causes h2 { margin: 0 0 .5rem; font-size: 1rem }
.recent-causes ol { display: grid; gap: .6rem 1.5rem; grid-template-columns: repeat(auto-fill, minmax(10.5rem, 1fr)); margin: 0; padding: 0; list-style: none }
.recent-causes li { display: grid; grid-template-columns: 1fr auto; gap: .15rem; margin: 0; font-size: .9rem }
.recent-causes .bar { grid-column: 1 / -1; height: .4rem; background: var(--primary); border-radius: 2px }
.one-entry { max-width: 38rem }

.lobby { margin-inline: auto; max-width: 34rem; padding: 3rem 1rem }
.welcome { display: flex; gap: 3rem; align-items: center; justify-content: center; min-height: 100dvh; padding: 1rem }
.welcome .plate { flex: 0 1 36rem }
.welcome .sign-in { margin: 0 }
.sign-in { width: 100%; max-width: 24rem; margin-inline: auto }
.signed-out { visibility: hidden }
.sign-in-again { width: 26rem; border: 0; background: none; box-shadow: none }
.sign-in-again[open] { display: grid; gap: 1rem }
.sign-in-again > .row { order: -1 }
.sign-in-again::backdrop { background: var(--background) }

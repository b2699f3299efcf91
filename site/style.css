@import "stet/look";
@import "./drawing.css";
@import "./bench.css";

/* Drafting ink on warm paper. Red and amber are kept for parts that have to be recut. */
@palette { color: #24557f; gray: warm }

:root {
  --radius: 6px;
  --font-size: 16px;
  --font-heading: "Iowan Old Style", Charter, "Bitstream Charter", Georgia, serif;
}

.who { display: grid; text-align: start; line-height: 1.15 }
.who small { color: var(--muted-foreground); font-weight: 400 }

.kitchens { display: grid; gap: 2rem 1.5rem; grid-template-columns: repeat(auto-fill, minmax(min(100%, 28rem), 1fr)) }
.kitchen { --elevation-height: 20rem; --gap: .6rem; min-width: 0 }
.kitchen h2 a { color: inherit }

.sign-in { width: 100%; max-width: 24rem; margin-inline: auto }
.signed-out { visibility: hidden }
.sign-in-again { width: 26rem; border: 0; background: none; box-shadow: none }
.sign-in-again[open] { display: grid; gap: 1rem }
.sign-in-again > .row { order: -1 }
.sign-in-again::backdrop { background: var(--background) }
fieldset[name=code] { display: contents }

@import "stet/look";

/* A newspaper's puzzle page, in large type. You write in blue ink, and your rivals in red. */
@palette { color: #27508f; gray: warm }

:root {
  --font-size: 18px;
  --font-heading: Charter, "Iowan Old Style", Georgia, "Liberation Serif", serif;
  --spacing: 5px;
  --radius: 4px;
  --background: light-dark(#faf6ec, #191715);
  --card: light-dark(#fffefa, #23201d);
  --ink: light-dark(#23201c, #d9d2c5);
  --yours: light-dark(#27508f, #9dbdf2);
  --theirs: light-dark(#a93325, #f2a094);
  --highlighter: light-dark(#fbe9a6, #4d4120);
}

h1, h2 { font-family: var(--font-heading); font-weight: 700; letter-spacing: 0; overflow-wrap: anywhere }
h1 { font-size: clamp(1.75rem, 5vw, 2.3rem) }
h2 { font-size: 1.65rem }

/* Two columns, of which one is wider. They stack on a small screen. */
.spread { display: grid; grid-template-columns: minmax(0, 1fr); align-items: start; gap: 2.25rem 3rem }
.spread > .stack { gap: 2.25rem }
.columns { align-items: start; gap: 2.25rem 3rem }

@media (min-width: 56rem) {
  .spread { grid-template-columns: minmax(0, 5fr) minmax(0, 8fr) }
  .spread.main-first { grid-template-columns: minmax(0, 8fr) minmax(0, 5fr) }
}

/* A section is ruled off, as an article in a newspaper is. */
.shell section { display: grid; grid-template-columns: minmax(0, 1fr); gap: .75rem; padding-top: .6rem; border-top: 2px solid var(--ink) }
.shell section > *, .card > *, .card dl { margin-block: 0 }
.list > li { flex-wrap: wrap; align-items: center }
.list > li > div { flex: 1 1 11rem; overflow-wrap: anywhere }
.list > li > div + * { margin-inline-start: auto }
.list small { overflow: visible; white-space: normal }
.list:empty { display: none }

dialog.confirm p { color: inherit }

@media (max-width: 40rem) {
  .shell > header nav a { font-size: .85rem }
}
.brand { font: 700 1.35rem var(--font-heading); color: inherit; text-decoration: none }
.brand img { display: inline-block; width: 1.75rem; margin-inline-end: .25rem; vertical-align: middle }
.account-link { --gap: .5rem; flex-wrap: nowrap; color: inherit; text-decoration: none }

.verdict { font: 700 1.1rem var(--font-heading) }
.verdict.won { color: var(--yours) }
.verdict.lost { color: var(--theirs) }

/* Signing in */
.sign-in { width: 100%; max-width: 24rem; margin-inline: auto }
.signed-out { visibility: hidden }
.sign-in-again { width: 26rem; border: 0; background: none; box-shadow: none }
.sign-in-again[open] { display: grid; gap: 1rem }
.sign-in-again > .row { order: -1 }
.sign-in-again::backdrop { background: var(--background) }
fieldset[name=code] { display: contents }

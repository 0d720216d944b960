@import "stet/look";

/* A newspaper's puzzle page, in large type. You write in blue ink, and your rivals in red. */
@palette { color: #27508f; gray: warm }

:root {
  --font-size: 18px;
  --font-heading: Charter, "Iowan Old Style", Georgia, "Liberation Serif", serif;
  --radius: 4px;
  --background: light-dark(#faf6ec, #191715);
  --card: light-dark(#fffefa, #23201d);
  --ink: light-dark(#23201c, #d9d2c5);
  --yours: light-dark(#27508f, #9dbdf2);
  --theirs: light-dark(#a93325, #f2a094);
  --highlighter: light-dark(#fbe9a6, #4d4120);
}

h1, h2, h3 { font-weight: 700; letter-spacing: 0; overflow-wrap: anywhere }
h1 { font-size: 2.2rem }
h2 { font-size: 1.5rem }
.columns { align-items: start; --gap: 2rem }
.columns > .stack { --gap: 2rem }

.brand { font: 700 1.35rem var(--font-heading); color: inherit; text-decoration: none }
.brand img { display: inline-block; width: 1.75rem; margin-inline-end: .25rem; vertical-align: middle }
.account-link { --gap: .5rem; flex-wrap: nowrap; color: inherit; text-decoration: none }

.verdict { font: 700 1.1rem var(--font-heading) }
.verdict.won { color: var(--yours) }
.verdict.lost { color: var(--theirs) }

/* Signing in */
.sign-in { width: 100%; max-width: 24rem; margin-inline: auto }
.signed-out { visibility: hidden }
.sign-in-again { width: 26rem; border: 0; background: none; box-shadow: none }
.sign-in-again[open] { display: grid; gap: 1rem }
.sign-in-again > .row { order: -1 }
.sign-in-again::backdrop { background: var(--background) }
fieldset[name=code] { display: contents }

.masthead { display: block; text-align: center }
.masthead h1 { font-size: clamp(2rem, 7vw, 3.4rem); line-height: 1.15 }

.masthead p {
  display: flex;
  flex-wrap: wrap;
  max-width: none;
  justify-content: space-between;
  gap: 0 1rem;
  margin-top: .6rem;
  padding: .3rem 0;
  border-top: 4px double var(--ink);
  border-bottom: 1px solid var(--ink);
  font: italic 1.05rem var(--font-heading);
}

.matches { display: grid; gap: .75rem; padding: 0 }

.matches li {
  position: relative;
  display: grid;
  grid-template-columns: minmax(0, 1fr);
  align-items: center;
  gap: .5rem 2rem;
  padding: .7rem 1.1rem .9rem;
}

@media (min-width: 40rem) {
  .matches li { grid-template-columns: minmax(0, 4fr) minmax(0, 3fr) }
}

.matches .stack { gap: .2rem }
.matches p { margin: 0; overflow-wrap: anywhere }
.matches li:hover { border-color: var(--ink) }

/* The link covers its whole card. */
.matches a::after { content: ""; position: absolute; inset: 0 }

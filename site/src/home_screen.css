.masthead { display: block; text-align: center }
.masthead h1 { font-size: clamp(2rem, 7vw, 3.4rem); line-height: 1.15 }

.masthead p {
  display: flex;
  flex-wrap: wrap;
  justify-content: space-between;
  gap: 0 1rem;
  margin-top: .6rem;
  padding: .3rem 0;
  border-top: 4px double var(--ink);
  border-bottom: 1px solid var(--ink);
  font: italic 1.05rem var(--font-heading);
}

.matches {
  display: grid;
  grid-template-columns: repeat(auto-fill, minmax(min(17rem, 100%), 1fr));
  gap: 1rem;
  padding: 0;
}

.matches li { position: relative; display: grid; align-content: start; gap: .4rem; padding: .8rem 1rem }
.matches li:hover { border-color: var(--ink) }

/* The link covers its whole card. */
.matches a::after { content: ""; position: absolute; inset: 0 }

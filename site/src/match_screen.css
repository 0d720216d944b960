.big-score { border: 2px solid var(--ink); font-size: clamp(1rem, 4vw, 1.7rem) }

/* A set reads like a word in a crossword, with a letter for each puzzle. */
.set-list > li > div { flex: 0 0 11rem }
.word { display: flex; flex: 1 1 16rem; flex-wrap: wrap; padding: 1px 0 0 1px }

.word a {
  display: grid;
  place-items: center;
  width: 2rem;
  height: 2rem;
  margin: -1px 0 0 -1px;
  border: 1px solid var(--ink);
  background: var(--card);
  color: inherit;
  font: 700 1.05rem var(--font-heading);
  text-decoration: none;
}

.word .won { background: var(--yours); color: var(--card) }
.word .lost { color: var(--theirs) }
.word a:hover { background: var(--highlighter); color: var(--ink) }

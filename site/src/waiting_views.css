.square {
  display: grid;
  flex: none;
  place-items: center;
  width: 2.6rem;
  height: 2.6rem;
  border: 2px solid var(--ink);
  background: var(--highlighter);
  font: 700 1.25rem var(--font-heading);
}

.set-aside .square { background: none }
li a { font-weight: 600 }

.chips { display: flex; flex-wrap: wrap; gap: .5rem }
.chips a { padding: .35rem .65rem; border: 1px solid var(--ink); color: inherit; text-decoration: none }
.chips a:hover { text-decoration: underline }
.for-me .chips a { background: var(--highlighter) }

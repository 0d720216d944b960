.banner {
  display: flex;
  align-items: center;
  gap: .75rem;
  padding: .8rem 1.1rem;
  border: 2px solid var(--ink);
  background: var(--highlighter);
  color: inherit;
  font: 700 1.3rem var(--font-heading);
  text-decoration: none;
}

.results li > div { display: flex; flex-wrap: wrap; align-items: baseline; gap: 0 .75rem }

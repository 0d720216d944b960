.welcome {
  display: grid;
  grid-template-columns: repeat(auto-fit, minmax(min(22rem, 100%), 1fr));
  place-content: center;
  align-items: center;
  gap: 2rem 3rem;
  max-width: 68rem;
  min-height: 100dvh;
  margin-inline: auto;
  padding: 2rem 1.25rem;
}

.stack { --gap: 1.5rem }

.title-grid {
  display: grid;
  grid-template-columns: repeat(9, 1fr);
  gap: 2px;
  padding: 3px;
  background: #23201c;
  color: #27508f;
  font: 700 clamp(1.2rem, 5vw, 2rem) / 1 var(--font-heading);
}

.title-grid span { display: grid; place-items: center; aspect-ratio: 1; background: #fffefa }
.title-grid .black { background: none }
.title-grid .rivals { color: #a93325; background: #fbe9a6 }

.clues { display: grid; gap: .6rem; margin: 0; padding-inline-start: 1.5rem; list-style: decimal }
.clues ::marker { font-weight: 700 }

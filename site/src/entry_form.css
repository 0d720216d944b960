.entry { border: 2px solid var(--ink) }
.figures { display: grid; grid-template-columns: 1fr 1fr; gap: 1rem; align-items: start }

.figures :global(input) {
  height: 3.5rem;
  color: var(--yours);
  font: 700 1.8rem var(--font-heading);
  text-align: center;
}

button { width: 100%; min-height: 3rem }

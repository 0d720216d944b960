.own-figures { border: 2px solid var(--ink) }
.own-figures dl { display: grid; grid-template-columns: 1fr 1fr; border: 2px solid var(--ink) }
.own-figures dl > div { padding: .4rem .6rem .9rem }
.own-figures dl > div + div { border-inline-start: 2px solid var(--ink) }
.own-figures dt { font-size: .85rem }
.own-figures dd { color: var(--yours); font: 700 3rem / 1.2 var(--font-heading); text-align: center }

.sealed {
  display: inline-flex;
  align-items: center;
  gap: .35rem;
  padding: .25rem .7rem;
  background: var(--highlighter);
  font-weight: 600;
}

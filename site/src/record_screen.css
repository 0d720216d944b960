.weekdays, .calendar { display: grid; grid-template-columns: repeat(7, minmax(0, 1fr)) }
.weekdays { padding-bottom: .25rem; color: var(--muted-foreground); text-align: center }
.calendar { gap: 1px; border: 3px solid var(--ink); background: var(--ink) }

.calendar > * {
  position: relative;
  display: grid;
  place-content: center;
  justify-items: center;
  height: clamp(3.4rem, 11vw, 5.6rem);
  padding-top: .6rem;
  background: var(--card);
  color: inherit;
  text-decoration: none;
}

.calendar .black { background: light-dark(var(--ink), black) }
.calendar .left { background: var(--highlighter) }
.calendar .future { background: var(--background); color: var(--muted-foreground) }
.calendar a:hover, .calendar [aria-current] { box-shadow: inset 0 0 0 3px var(--yours) }
.calendar a:focus-visible { z-index: 1 }
.calendar strong { color: var(--yours); font: 700 clamp(1.15rem, 3vw, 2rem) / 1.1 var(--font-heading) }
.day { position: absolute; inset-block-start: .2rem; inset-inline-start: .35rem; font-size: .8rem; line-height: 1.1 }
.lookups { color: var(--muted-foreground); font-size: .8rem }

.totals { display: block }
.totals > div { display: flex; align-items: baseline; justify-content: space-between; border-bottom: 1px dotted var(--ink) }
.totals dd { color: var(--yours); font: 700 1.8rem / 1.5 var(--font-heading) }

.usual { display: grid; grid-template-columns: auto 1fr; align-items: center; gap: .6rem 1rem }
.usual > * { margin: 0 }
.usual dd { display: flex; align-items: center; gap: .5rem; white-space: nowrap }
.bar { flex: none; height: .9rem; background: var(--yours); print-color-adjust: exact }

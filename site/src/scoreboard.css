/* Everything is sized in em, so a caller sets the size with font-size. */
.scoreboard { display: grid; grid-template-columns: minmax(0, 1fr) auto auto; gap: .3em .9em }
.headings, .player { display: grid; grid-column: 1 / -1; grid-template-columns: subgrid; align-items: center }
.headings { color: var(--muted-foreground); font-size: .8rem; text-align: center }
.headings > :first-child { grid-column: 2 }

.player { color: var(--theirs); font: 700 1.15em / 1.2 var(--font-heading) }
.player.mine { color: var(--yours) }
.name { overflow-wrap: anywhere }
.sets { font-size: 1.35em; text-align: center }

.squares { display: flex; border: 2px solid var(--ink); background: var(--ink); gap: 1px }
.squares > span { width: 1.2em; height: 1.2em; background: var(--card) }
.squares > .filled { background: currentColor; print-color-adjust: exact }

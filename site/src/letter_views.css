.letter { padding: 1rem 1.25rem; border: 1px solid var(--border); background: var(--card) }
.letter p { min-height: 1lh; margin: 0; overflow-wrap: anywhere }
.letter a { margin-inline-start: .6em }

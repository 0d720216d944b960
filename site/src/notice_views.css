.notice { --gap: .5rem; border: 2px solid var(--ink); background: var(--highlighter) }
.notice p { overflow-wrap: anywhere }

.quiet { width: fit-content; margin: .25rem 0 0; padding-inline: .35rem; background: var(--highlighter) }

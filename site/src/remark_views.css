.notes { display: grid; gap: 1rem; padding: 0; list-style: none }
.notes:empty { display: none }
.notes li { padding-inline-start: 1rem; border-inline-start: 3px solid var(--theirs) }
.notes .mine { border-color: var(--yours) }
.notes small { display: flex; align-items: baseline; gap: 1rem; color: var(--muted-foreground) }
.notes button { font-size: inherit }

blockquote {
  margin: 0;
  padding: 0;
  border: 0;
  color: inherit;
  font: italic 1.25rem / 1.35 var(--font-heading);
  overflow-wrap: anywhere;
  white-space: pre-line;
}

form { max-width: none; gap: .75rem; padding-top: .75rem }

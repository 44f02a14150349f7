.inspector {
  position: relative;
  display: grid;
  grid-template-columns: minmax(0, 1fr);
  align-content: start;
  gap: 0.6rem;
  padding: 1rem;
  overflow-wrap: anywhere;
  outline: none;
}

h2 { padding-right: 2rem }
h3 { width: 100%; color: var(--muted-foreground); font-size: 0.85rem; font-weight: 500 }
.close { position: absolute; top: 0.75rem; right: 0.6rem }
.facts, .folders { --gap: 0.35rem }
.folders button { height: auto; max-width: 100%; white-space: normal; text-align: start }
.summary strong { color: var(--reach) }
.cycle { font-weight: 550 }
.chips { display: flex; flex-wrap: wrap; gap: 0.25rem; padding: 1px }
.chip { width: auto; max-width: 100%; white-space: normal; padding: 0.05rem 0.45rem; border-radius: 5px; background: var(--shade); font-size: 0.9rem; text-align: start }
.chip:hover { box-shadow: 0 0 0 1px var(--reach) }
.more { margin-inline-start: 0.2rem; font-size: 0.9rem }
.remove { justify-self: start; color: var(--muted-foreground); font-size: 0.9rem }
.example { padding: 0.5rem 0.7rem; border-radius: 6px; background: var(--selected) }

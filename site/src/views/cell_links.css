header { display: flex; align-items: center; justify-content: space-between; gap: 0.5rem }
h3 { color: var(--muted-foreground); font-size: 0.85rem; font-weight: 500 }
ul { margin: 0; padding: 0; list-style: none }
li { display: flex; align-items: center; gap: 0.4rem; margin: 0; padding: 0.25rem 0 }
li p { display: grid; flex: 1; min-width: 0; line-height: 1.3 }
.what { font-weight: 550 }
del.what { background: none; color: var(--muted-foreground) }
li > :global(button), .small { flex: none }
.link { justify-self: start; font-size: 0.9rem }

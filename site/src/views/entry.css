form { display: grid; align-items: center; gap: 0.4rem; margin: 0 }
label { margin: 0; color: var(--muted-foreground); font-size: 0.85rem; font-weight: 500 }
form :global(input) { width: 100%; min-width: 0; color: var(--foreground); font-size: 1rem }
p { font-size: 0.9rem }
button { align-self: center }
.problem { grid-column: 1 / -1 }
.link-form { grid-template-columns: minmax(0, 1fr) minmax(0, 1fr) 4.6rem }
.field { display: grid; align-self: start; gap: 0.15rem }
.link-form [role="status"] { grid-column: span 2 }
.link-form button { grid-column: 3; width: 100% }
.count-form { grid-template-columns: minmax(0, 1fr) 6rem auto }

.figures { display: flex; gap: min(1.5rem, 4vw); margin: 0 }
.figures div { display: flex; flex-direction: column-reverse; line-height: 1.2 }
dt { margin: 0; color: var(--muted-foreground); font-size: 0.8rem; font-weight: 400; white-space: nowrap }
dd { margin: 0; font-size: 1.2rem; font-weight: 650; font-variant-numeric: tabular-nums }
.alarming dd { color: var(--upward-text) }

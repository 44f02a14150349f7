.work {
  display: grid;
  grid-template-columns: minmax(0, 1fr);
  align-content: start;
  gap: 0.6rem;
  padding: 1rem;
  border-top: 1px solid var(--border);
  overflow-wrap: anywhere;
  outline: none;
}

header { display: flex; align-items: center; min-height: 1.8rem }
h2 { flex: 1 }

.step {
  display: grid;
  flex: 1;
  grid-template-columns: 6.6rem minmax(0, 1fr) 4.4rem;
  align-items: center;
  gap: 0 0.4rem;
  position: relative;
  min-width: 0;
  line-height: 1.4;
}

.what { grid-column: 1 / -1; padding-right: 1.6rem; font-weight: 550 }
.step button { position: absolute; top: -0.3rem; right: -0.4rem; color: var(--muted-foreground) }
.idle .what { color: var(--muted-foreground); text-decoration: line-through }
.idle .cost { grid-column: 1 / -1 }
.change { color: var(--muted-foreground); font-size: 0.9rem; font-variant-numeric: tabular-nums; text-align: end; white-space: nowrap }
.change.better { color: var(--success); font-weight: 650 }
.change.worse { color: var(--upward-text); font-weight: 650 }
.bar { display: flex; height: 0.5rem; overflow: hidden; border-radius: 3px; background: var(--secondary) }
.bar i { transition: width 0.4s }
.left { background: var(--knotted) }
.added { background: var(--upward) }
.freed { background: repeating-linear-gradient(-45deg, var(--success-mark) 0 2px, transparent 2px 4px) }

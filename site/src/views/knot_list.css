.knots {
  display: grid;
  grid-template-columns: minmax(0, 1fr);
  align-content: start;
  gap: 0.6rem;
  padding: 1rem;
  overflow-wrap: anywhere;
  outline: none;
}

article {
  --kind: var(--knotted);
  display: grid;
  grid-template-columns: minmax(0, 1fr);
  gap: 0.4rem;
  padding: 0.75rem;
  border: 1px solid var(--border);
  border-radius: var(--radius);
  background: var(--card);
}

.tangle { --kind: var(--tangled); border-style: dashed; border-color: var(--tangled) }

h3 { display: flex; align-items: center; gap: 0.45rem; font-size: 1rem }

/* This is the box that it has on the grid. */
h3::before {
  content: "";
  width: 0.85rem;
  height: 0.85rem;
  border: 1.5px solid var(--kind);
  border-radius: 3px;
  background: color-mix(in srgb, var(--kind) 20%, transparent);
}

.tangle h3::before { border-style: dashed }
.held h3::before { border-width: 2px; background: none }

h4 { margin: 0.2rem 0 0; color: var(--muted-foreground); font-size: 0.85rem; font-weight: 500 }
.members { color: var(--muted-foreground); font-size: 0.9rem }
.inside, .pinned, .looped { font-size: 0.9rem }
.inside strong, .looped strong { color: var(--upward-text); font-weight: 600 }
.pinned { display: flex; align-items: center; gap: 0.35rem }
.pinned :global(svg) { width: 0.9rem; height: 0.9rem; fill: currentColor; rotate: 40deg }
.link { justify-self: start; font-size: 0.9rem }

.untangle {
  display: flex;
  align-items: center;
  justify-content: space-between;
  gap: 0.5rem;
  padding: 0.45rem 0.55rem;
  border-radius: 6px;
  background: color-mix(in srgb, var(--kind) 16%, transparent);
  font-size: 0.9rem;
}

.untangle strong { display: block; font-weight: 600 }
.untangle button { background: var(--foreground); color: var(--background) }
ul { margin: 0 -0.35rem; padding: 0; list-style: none }
li { display: flex; align-items: center; gap: 0.4rem; margin: 0; padding: 0.25rem 0.35rem; border-radius: 6px }
li:hover, li.current { background: var(--muted) }
li.current { box-shadow: inset 0 0 0 1.5px var(--foreground) }
.small { flex: none }
.about { display: grid; flex: 1; justify-content: start; gap: 0; min-width: 0; line-height: 1.3; text-align: start }
.what { font-weight: 550; white-space: normal }
small span { white-space: nowrap }
.gain { color: var(--success); font-weight: 550 }

.untangled {
  display: grid;
  justify-items: center;
  gap: 0.3rem;
  padding: 1.5rem 1rem;
  border-radius: var(--radius);
  background: var(--success-soft);
  text-align: center;
}

.untangled :global(svg) { width: 2rem; height: 2rem; color: var(--success) }

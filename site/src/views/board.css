.board {
  display: grid;
  grid-template: auto minmax(0, 1fr) / minmax(0, 1fr);
  gap: 0.5rem;
  height: 100%;
  padding: 0.6rem 0.75rem;
}

.toolbar { display: flex; flex-wrap: wrap; align-items: center; gap: 0.5rem 1rem }
.toolbar :global([role="tablist"]) { margin: 0; border: none; box-shadow: none }
.finder { flex: 1 1 6rem; max-width: 13rem; margin-inline-start: auto }
.finder :global(input) { width: 100% }
.sheet { display: grid; grid-template: minmax(0, 1fr) auto / minmax(0, 1fr); margin: 0; padding: 0 }
.stage { display: grid; grid-template: minmax(0, 1fr) / minmax(0, 1fr) }
.legend { display: flex; align-items: center; gap: 0.5rem; min-height: 2.4rem }
.zoom > :global(*) { position: static; flex-direction: row; margin: 0; box-shadow: none }

.key {
  display: flex;
  flex-wrap: wrap;
  flex: 1;
  gap: 0.2rem 1.1rem;
  margin: 0;
  padding: 0;
  color: var(--muted-foreground);
  font-size: 0.85rem;
}

.key li { display: flex; align-items: center; gap: 0.35rem; margin: 0 }
.key i { width: 0.8rem; height: 0.8rem; border-radius: 3px }
.key .clean { background: var(--clean) }
.key .knotted { background: var(--knotted) }
.key .tangled { background: var(--tangled) }
.key .holds-knot { border: 2px solid var(--knotted) }
.key .upward { background: var(--upward); border-radius: 50% }
.key .reach { background: var(--reach); opacity: 0.5 }
.key .tried { border: 1px dashed var(--upward-text); border-radius: 50% }
.key :global(svg) { width: 0.9rem; height: 0.9rem; fill: currentColor; color: var(--foreground); rotate: 40deg }

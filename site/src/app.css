.app {
  display: grid;
  grid-template: auto minmax(0, 1fr) / minmax(0, 1fr);
  height: 100dvh;
}

header {
  display: flex;
  flex-wrap: wrap;
  align-items: center;
  justify-content: space-between;
  gap: 0.5rem 1.5rem;
  padding: 0.6rem 1rem;
  border-bottom: 1px solid var(--border);
}

h1 {
  display: flex;
  align-items: center;
  gap: 0.6rem;
  font-size: 1.15rem;
  white-space: nowrap;
}

h1 img { width: 1.7rem }

main { min-height: 0 }
.side { height: 100%; overflow-y: auto; background: var(--sidebar) }

.compact { display: grid; grid-template: minmax(0, 1fr) / minmax(0, 1fr) 21rem }
.compact .side { border-inline-start: 1px solid var(--border) }
.compact :global(.knots) { border-top: 1px solid var(--border) }

@media (max-width: 820px) {
  .app { display: block; height: auto }
  .compact { grid-template: min(100vw + 7rem, 95dvh) auto / minmax(0, 1fr) }

  /* The buttons for folders and the longer key each take another line. */
  .compact:has(:global([aria-label="Folders"])) { grid-template-rows: min(100vw + 12rem, 95dvh) auto }
  .compact .side { border: none; border-top: 1px solid var(--border) }
}

.viewport { container-type: size; overflow: auto; display: grid }

/* The cells are as large as fits, unless someone has zoomed in. */
.matrix {
  --gutter: 1.3rem;
  --names: min(var(--letters) * 0.5rem + 0.9rem, 22cqw, 11rem);
  --heads: min(var(--names), 20cqh);
  --room: min(100cqw - var(--names) - var(--gutter), 100cqh - var(--heads)) - 4px;
  --cell: calc(min((var(--room)) / var(--size), 64px) * var(--zoom, 1));
  --side: calc(var(--cell) * var(--size));
  --slide: 0.55s cubic-bezier(0.6, 0, 0.2, 1);
  display: grid;
  grid-template: var(--heads) var(--side) / calc(var(--names) + var(--gutter)) var(--side);
  margin: auto;
  line-height: 1;
  user-select: none;
}

@media (prefers-reduced-motion) { .matrix { --slide: 0s } }

.corner, .column-names, .row-names { position: sticky; z-index: 2; background: var(--background) }
.corner { top: 0; left: 0; z-index: 3 }
.column-names { top: 0 }
.row-names { left: 0 }

.name {
  position: absolute;
  display: flex;
  align-items: center;
  border-radius: 3px;
  font-size: min(0.93rem, var(--cell) * 0.85);
  transition: translate var(--slide);
}

.name span { overflow: hidden; padding: 0.15em 0; text-overflow: ellipsis; white-space: nowrap }

.row-names .name {
  right: 0;
  justify-content: end;
  width: var(--names);
  height: var(--cell);
  padding-right: 0.4rem;
  translate: 0 calc(var(--place) * var(--cell));
}

.column-names .name {
  width: var(--cell);
  height: 100%;
  padding-top: 0.4rem;
  writing-mode: vertical-rl;
  rotate: 180deg;
  translate: calc(var(--place) * var(--cell)) 0;
}

.column-names .name span { padding: 0 0.15em }

.layer-number, .stair, .box {
  position: absolute;
  top: calc(var(--start) * var(--cell));
  height: calc(var(--span) * var(--cell));
  pointer-events: none;
  animation: appear 0.6s;
  transition: all var(--slide);
}

@keyframes appear { from, 50% { opacity: 0 } }

.layer-number {
  display: grid;
  place-items: center;
  width: var(--gutter);
  border-block: 1px solid var(--background);
  border-radius: 4px;
  background: var(--secondary);
  color: var(--muted-foreground);
  font-size: min(0.75rem, var(--span) * var(--cell) * 0.7);
}

.cells {
  --line: color-mix(in srgb, var(--border) 60%, transparent);
  position: relative;
  isolation: isolate;
  background:
    linear-gradient(var(--line) 1px, transparent 0) 0 0 / 100% var(--cell),
    linear-gradient(90deg, var(--line) 1px, transparent 0) 0 0 / var(--cell) 100%;
  box-shadow: 1px 1px 0 var(--line);

  /* A number that would be too small to read gets no size at all. */
  font-size: min(var(--cell) * 0.44, 1.1rem, (var(--cell) - 13px) * 100);
  font-variant-numeric: tabular-nums;
}

.stair {
  width: calc(var(--start) * var(--cell));
  background: color-mix(in srgb, var(--clean) 9%, transparent);
}

.box {
  left: calc(var(--start) * var(--cell));
  width: calc(var(--span) * var(--cell));
  border-radius: calc(var(--cell) * 0.16);
  background: color-mix(in srgb, var(--knotted) 15%, transparent);
  box-shadow: 0 0 0 1.5px var(--knotted);
}

.diagonal, .mark {
  position: absolute;
  width: var(--cell);
  height: var(--cell);
  translate: calc(var(--column) * var(--cell)) calc(var(--row) * var(--cell));
  transition: translate var(--slide), opacity 0.2s;
}

.diagonal {
  border-radius: 18%;
  background: color-mix(in srgb, var(--foreground) 16%, var(--background));
  scale: 0.88;
  pointer-events: none;
}

.mark {
  display: grid;
  place-content: center;
  border-radius: 18%;
  background: color-mix(in srgb, var(--color) var(--strength), var(--background));
  font-weight: 550;
  scale: 0.88;
}

.mark.inside { background: none }
.mark.clean { --color: var(--clean) }
.mark.knotted { --color: var(--knotted) }

/* A suggested cut is round as well as red, so that it doesn't depend on color. */
.mark.upward { border-radius: 50%; background: var(--upward); color: white; font-weight: 700 }

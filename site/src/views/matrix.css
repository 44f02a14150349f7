.viewport { container-type: size; overflow: auto; display: grid }

/* This has it worked out once, and not again for each mark. */
@property --cell { syntax: "<length>"; inherits: true; initial-value: 0px }

/* The cells are as large as fits, unless someone has zoomed in. Small cells have small names, which
   then take only as many cells' room as the longest needs. */
.matrix {
  --gutter: 1.3rem;
  --most-names: min(var(--ems) * 0.93rem + 0.9rem, 22cqw, 11rem);
  --most-heads: min(var(--most-names), 20cqh);
  --name-cells: calc(var(--ems) * 0.85);
  --padding: 0.6rem;
  --across: calc(100cqw - var(--gutter) - 4px);
  --down: calc(100cqh - 4px);
  --fitted: min(
    max((var(--across) - var(--most-names)) / var(--size), (var(--across) - var(--padding)) / (var(--size) + var(--name-cells))),
    max((var(--down) - var(--most-heads)) / var(--size), (var(--down) - var(--padding)) / (var(--size) + var(--name-cells))),
    64px
  );
  --cell: calc(var(--fitted) * var(--zoom, 1));
  --names: min(var(--most-names), var(--name-cells) * var(--cell) + var(--padding));
  --heads: min(var(--most-heads), var(--names));
  --side: calc(var(--cell) * var(--size));
  --slide: 0.55s cubic-bezier(0.6, 0, 0.2, 1);
  display: grid;
  grid-template: var(--heads) var(--side) / calc(var(--names) + var(--gutter)) var(--side);
  margin: auto;
  line-height: 1;
  user-select: none;
  cursor: pointer;
}

/* A folder's size and mark would leave no room for its name on a small screen. */
.matrix.folded {
  --most-names: min(var(--ems) * 0.93rem + 0.9rem, 30cqw, 13rem);
  --most-heads: min(var(--most-names), 26cqh, 11rem);
}

.matrix.crowded { --slide: 0s }
.crowded .mark { transition: none }

@media (prefers-reduced-motion) { .matrix { --slide: 0s } }

/* The cursor shows where the keys are. */
.matrix button { min-width: 0; min-height: 0; outline: none }

.corner, .column-names, .row-names { position: sticky; z-index: 2; background: var(--background) }
.corner { top: 0; left: 0; z-index: 3 }
.column-names { top: 0 }
.row-names { left: 0 }

.name {
  position: absolute;
  display: flex;
  align-items: center;
  border-radius: 3px;
  font-size: min(0.93rem, var(--cell) * 0.85);
  transition: translate var(--slide);
}

.name.pointed { background: var(--accent) }
.name[data-shade] { background: var(--shade) }
.name[data-shade="safe"] { color: var(--muted-foreground) }
.name.selected { font-weight: 700 }

.name b { margin-inline-start: 0.2em; color: var(--primary-text); font-size: 0.8em }

.name:has(.held) { gap: 0.3em }
.name .held { flex: none; padding-inline: 0.3em; border-radius: 0.3em; background: var(--secondary); color: var(--muted-foreground); font-size: 0.8em; line-height: 1.3 }
.name .holds-knot { flex: none; width: 0.75em; height: 0.75em; border: 0.16em solid var(--knotted); border-radius: 0.2em }

/* A long name loses its start, since paths mostly differ at their ends. */
.name span { overflow: hidden; direction: rtl; padding: 0.15em 0; text-overflow: ellipsis; white-space: nowrap }

.row-names .name {
  right: 0;
  justify-content: end;
  width: var(--names);
  height: var(--cell);
  padding-right: 0.4rem;
  translate: 0 calc(var(--place) * var(--cell));
}

.column-names .name {
  width: var(--cell);
  height: 100%;
  justify-content: start;
  padding-top: 0.4rem;
  writing-mode: vertical-rl;
  rotate: 180deg;
  translate: calc(var(--place) * var(--cell)) 0;
}

.column-names .name span { padding: 0 0.15em }

.cells {
  --line: color-mix(in srgb, var(--border) 60%, transparent);
  position: relative;
  isolation: isolate;
  background:
    linear-gradient(var(--line) 1px, transparent 0) 0 0 / 100% var(--cell),
    linear-gradient(90deg, var(--line) 1px, transparent 0) 0 0 / var(--cell) 100%;
  box-shadow: 1px 1px 0 var(--line);

  /* A number that would be too small to read gets no size at all. */
  font-size: min(var(--cell) * 0.48, 1.1rem, (var(--cell) - 13px) * 100);
  font-variant-numeric: tabular-nums;
}

.diagonal, .mark, .cursor {
  position: absolute;
  z-index: 2;
  width: var(--cell);
  height: var(--cell);
  translate: calc(var(--column) * var(--cell)) calc(var(--row) * var(--cell));
  transition: translate var(--slide), opacity 0.2s;
}

.diagonal {
  border-radius: 18%;
  background: color-mix(in srgb, var(--foreground) 16%, var(--background));
  scale: 0.88;
  pointer-events: none;
}

/* A knot inside a folder has its box, shrunk to one cell. */
.diagonal.holds-knot { box-shadow: inset 0 0 0 max(1.5px, var(--cell) * 0.07) var(--knotted) }

.mark {
  display: grid;
  place-content: center;
  border-radius: 18%;
  background: color-mix(in srgb, var(--color) var(--strength), var(--background));
  font-weight: 550;
  scale: 0.88;
}

.mark.inside { background: none }
.mark.clean { --color: var(--clean) }
.mark.knotted { --color: var(--knotted) }
.mark.tangled { --color: var(--tangled) }

/* A suggested cut is round as well as red, so that it doesn't depend on color. */
.mark.upward { border-radius: 50%; background: var(--upward); color: white; font-weight: 700 }

/* A pin is stuck in the corner of its cell, and takes all of a very small one. */
.mark :global(.pin) {
  --pin: max(var(--cell) * 0.42, min(var(--cell) * 1.1, 8px));
  position: absolute;
  top: -8%;
  right: -8%;
  width: var(--pin);
  height: var(--pin);
  fill: currentColor;
  color: var(--foreground);
  rotate: 40deg;
  pointer-events: none;
}

.mark.faded { z-index: 0; opacity: 0.25 }
.mark.inside.faded { z-index: 2 }
.diagonal[data-shade]:not([data-shade="safe"]) { background: color-mix(in srgb, var(--reach) 60%, var(--background)) }

.cursor {
  border-radius: 22%;
  box-shadow: 0 0 0 2px var(--foreground);
  pointer-events: none;
  transition: none;

  /* This keeps it out from under the names when it's scrolled to. */
  scroll-margin: calc(var(--heads) + 3rem) 3rem 3rem calc(var(--names) + var(--gutter) + 3rem);
}

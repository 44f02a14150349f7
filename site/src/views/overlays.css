.layer-number, .stair, .box {
  position: absolute;
  top: calc(var(--start) * var(--cell));
  height: calc(var(--span) * var(--cell));
  animation: appear 0.6s;
  transition: all var(--slide);
}

@keyframes appear { from, 50% { opacity: 0 } }

.layer-number {
  display: grid;
  place-items: center;
  width: var(--gutter);
  border-block: 1px solid var(--background);
  border-radius: 4px;
  background: var(--secondary);
  color: var(--muted-foreground);
  font-size: min(0.75rem, var(--span) * var(--cell) * 0.7);
}

.stair {
  width: calc(var(--start) * var(--cell));
  background: color-mix(in srgb, var(--clean) 9%, transparent);
}

.box {
  left: calc(var(--start) * var(--cell));
  width: calc(var(--span) * var(--cell));
  border-radius: calc(var(--cell) * 0.16);
  background: color-mix(in srgb, var(--knotted) 15%, transparent);
  box-shadow: 0 0 0 1.5px var(--knotted);
}

/* A tangle's box is dashed as well as brown, so that it doesn't depend on color. */
.box.tangle {
  outline: 2px dashed var(--tangled);
  background: color-mix(in srgb, var(--tangled) 13%, transparent);
  box-shadow: none;
}

.stair, .box, .band, .scar, .across, .down, .loop { position: absolute; pointer-events: none }

.band, .across { width: 100%; height: var(--cell); translate: 0 calc(var(--row) * var(--cell)) }
.band { background: var(--shade); opacity: 0.75; transition: translate var(--slide) }
.down { width: var(--cell); height: 100%; translate: calc(var(--column) * var(--cell)) 0 }
.across, .down { background: color-mix(in srgb, var(--foreground) 5%, transparent) }

.scar {
  display: grid;
  place-content: center;
  width: var(--cell);
  height: var(--cell);
  border: 1px dashed;
  border-radius: 50%;
  background: none;
  color: var(--upward-text);
  opacity: 0.7;
  scale: 0.88;
  translate: calc(var(--column) * var(--cell)) calc(var(--row) * var(--cell));
  animation: appear 0.6s;
  transition: translate var(--slide);
}

.loop { z-index: 1; width: 100%; height: 100%; max-width: none }

.loop polygon {
  fill: none;
  stroke: var(--foreground);
  stroke-width: 0.08;
  stroke-dasharray: 0.2 0.16;
  stroke-linejoin: round;
}

/* The dashes move the way that the references point. */
@media (prefers-reduced-motion: no-preference) {
  .loop polygon { animation: flow 0.6s linear infinite }
}

@keyframes flow { to { stroke-dashoffset: -0.36 } }

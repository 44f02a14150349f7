.editor { width: min(52rem, 100vw - 1.5rem); max-width: none }

.sides {
  --code-min-height: min(26rem, 48dvh);
  --code-max-height: min(26rem, 48dvh);
  display: grid;
  grid-template-columns: minmax(0, 1fr) 14.5rem;
  align-items: start;
  gap: 1.25rem;
}

aside { display: grid; gap: 0.45rem; font-size: 0.9rem }
aside h3 { font-size: 1rem }
aside p { margin-bottom: 0.4rem; color: var(--muted-foreground) }
aside pre { margin: 0; padding: 0.5rem 0.7rem }
.verdict { min-height: 1.5rem; overflow-wrap: anywhere }
.misread { display: grid; gap: 0.2rem; margin-top: 0.5rem }
.misread ul { margin: 0 }
.open { margin-inline-end: auto }

/* On a phone, the samples have to speak for themselves, so that the buttons stay in view. */
@media (max-width: 44rem) {
  .sides { --code-min-height: 24dvh; --code-max-height: 24dvh; grid-template-columns: minmax(0, 1fr) }
  aside p { display: none }
}

.trial {
  display: grid;
  grid-template-columns: minmax(0, 1fr) auto;
  align-items: center;
  gap: 0.4rem 0.5rem;
}

.trial p { color: var(--muted-foreground); font-size: 0.9rem }
.field :global(input) { width: 100% }
.wide { grid-column: 1 / -1 }
.trial button { align-self: center }

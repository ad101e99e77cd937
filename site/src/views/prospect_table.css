.prospects { display: grid; grid-template-columns: minmax(0, 1fr); gap: 0.75rem }
.who { display: grid; line-height: 1.3; overflow-wrap: anywhere }
.who small { color: var(--muted-foreground); font-weight: 400 }
.stance { display: inline-block; width: max-content; max-width: 11rem; color: var(--tier); font-size: 0.875rem; font-weight: 600; white-space: normal; overflow-wrap: anywhere }

/* On a phone each row is a card, whose needs get a line to themselves. */
@media (width < 40rem) {
  .prospects :global(td:has(.tags)) { flex: 1 0 100%; order: 1 }
}

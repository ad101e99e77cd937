.thoughts { display: grid; gap: 0.6rem; outline: none }
.lead { font-size: 0.9rem }

.suggestion {
  display: grid;
  grid-template-columns: minmax(0, 1fr) auto auto;
  align-items: center;
  gap: 0.15rem 0.75rem;
  padding-block-start: 0.6rem;
  border-block-start: 1px solid var(--border);
}
.gain { font: 600 1.25rem var(--font-heading) }
.movers { grid-column: 1 / -1; display: flex; flex-wrap: wrap; gap: 0 0.75rem; font-size: 0.82rem; overflow-wrap: anywhere }

.change { display: flex; flex-wrap: wrap; align-items: baseline; gap: 0 0.6rem; overflow-wrap: anywhere }
.route { position: relative; display: inline-flex; align-items: center; gap: 0.2rem; font-size: 0.85rem }
.route > span { color: var(--tier); font-weight: 600 }
.route :global(svg) { width: 0.85rem; color: var(--muted-foreground) }

.best { display: grid; gap: 0.25rem; padding: 0.7rem 0.85rem; border-radius: 0.6rem; background: var(--paper) }
.best.reached { background: var(--success-soft); color: var(--success); font-weight: 600 }
.best details { margin: 0; padding: 0; border: 0 }
.recipe { display: grid; justify-items: start; gap: 0.4rem }

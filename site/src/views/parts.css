.tag {
  position: relative;
  padding: 0.05rem 0.5rem;
  border: 1px solid transparent;
  border-radius: 0.4rem;
  background: var(--tier-soft);
  font-size: 0.82rem;
  overflow-wrap: anywhere;
}
.tag small { color: var(--tier); font-size: 0.72rem; font-weight: 600 }
.tag.undecided { border: 1px dashed var(--input); background: none }

.move { display: inline-flex; gap: 0.25rem; color: var(--muted-foreground) }
.move :global(svg) { flex: none; width: 1em; height: 1.45em }
.move.up, .move.back { color: var(--success) }
.move.down { color: var(--warning) }
.move.away { color: var(--destructive) }

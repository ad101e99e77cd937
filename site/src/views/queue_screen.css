.queue { display: grid; grid-template-columns: 23rem minmax(0, 1fr); gap: 1.5rem 1.75rem }
.below { grid-column: 1 / -1 }
.effects { display: flex; flex-direction: column; gap: 0.9rem }
.done {
  display: grid;
  place-content: center;
  justify-items: center;
  gap: 0.75rem;
  padding: 2rem 1.5rem;
  border: 1.5px dashed var(--input);
  border-radius: 1rem;
  text-align: center;
}
.done h2 { font-size: 1.6rem }
.done > :global(svg) { width: 2.5rem; height: 2.5rem; color: var(--success) }

.news { margin-block-start: auto }

@media (width < 60rem) {
  .queue { grid-template-columns: minmax(0, 1fr) }
}

/* On a phone the ladder comes first, so that it's in sight of the buttons that move people. */
@media (width < 40rem) {
  .queue { gap: 0.75rem }
  .effects > :global(.ladder) { order: -1 }
}

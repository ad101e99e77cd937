.queue { display: grid; grid-template-columns: 23rem minmax(0, 1fr); gap: 1.5rem 1.75rem }
.below { grid-column: 1 / -1 }
.effects { display: flex; flex-direction: column; gap: 0.9rem }
.news {
  display: flex;
  flex-wrap: wrap;
  gap: 0.1rem 0.9rem;
  margin-block-start: auto;
  padding: 0.6rem 0.85rem;
  border-radius: 0.6rem;
  background: var(--paper);
  font-size: 0.9rem;
}

@media (width < 60rem) {
  .queue { grid-template-columns: minmax(0, 1fr) }
}

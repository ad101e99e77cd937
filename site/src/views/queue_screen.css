.queue { display: grid; grid-template-columns: 23rem minmax(0, 1fr); gap: 1.5rem 1.75rem }
.effects { display: flex; flex-direction: column; gap: 0.9rem }

@media (width < 60rem) {
  .queue { grid-template-columns: minmax(0, 1fr) }
}

.effect { display: grid; align-content: start; gap: 0.15rem; min-height: 4.2rem; padding: 0.6rem 0.85rem; border-radius: 0.6rem; background: var(--paper) }

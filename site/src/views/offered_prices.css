.offer { display: grid; grid-template-columns: minmax(0, 1fr); gap: 0.6rem }
.offer > button { justify-self: start }
.movers { display: flex; flex-wrap: wrap; gap: 0 0.75rem; font-size: 0.9rem }
.no-offer { font-weight: 600 }
.fine-print { font-size: 0.82rem }

/* Both sides have to be in sight at once, even on a phone. */
.offer :global(table) { width: 100%; min-width: 0; table-layout: fixed }
.offer :global(:is(th, td)) { min-width: 0; padding: 0.35rem 0.4rem 0.35rem 0; vertical-align: baseline; white-space: normal }

.amount { color: var(--tier, inherit); font: 600 1.15rem var(--font-heading) }
.amount + * { display: block }

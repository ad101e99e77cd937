.deal { display: grid; gap: 0.5rem; align-content: start }

/* Two more cards peep out from under the top one while there are others to come. */
.deck { position: relative; isolation: isolate; margin-block-end: 0.35rem }
.deck.stacked::before, .deck.stacked::after {
  content: "";
  position: absolute;
  inset: 0;
  z-index: -1;
  border: 1px solid var(--border);
  border-radius: 1rem;
  background: var(--card);
}
.deck::before { rotate: -1.8deg }
.deck::after { rotate: 1.2deg }

.face {
  display: flex;
  flex-direction: column;
  gap: 0.2rem;
  min-height: 13.5rem;
  padding: 1.1rem 1.25rem;
  border: 1px solid var(--border);
  border-radius: 1rem;
  background: var(--card);
  box-shadow: var(--lifted);
  animation: deal 0.35s var(--ease);
}
.face h2 { font-size: 1.85rem; line-height: 1.1; overflow-wrap: anywhere }
@keyframes deal { from { opacity: 0; translate: -1.25rem 0.25rem; rotate: -4deg } }

.demand { display: grid; gap: 0.35rem; margin-block-start: auto; padding-block-start: 0.75rem; font-size: 0.875rem }
.tally { display: grid; grid-template-columns: 1fr 5rem auto; align-items: center; gap: 0.6rem }
.tally small { color: var(--muted-foreground); white-space: nowrap }
.tally b { font-variant-numeric: tabular-nums; font-weight: 600 }
.gauge {
  display: flex;
  height: 0.6rem;
  background: var(--accent);
  mask: linear-gradient(90deg, #000 80%, transparent 0) 0 0 / calc(100% / var(--parts)) 100%;
}
.gauge span { background: var(--foreground) }
.reading { margin-block-start: 0.15rem; font: italic 1.05rem var(--font-heading) }

.options { display: grid; gap: 0.5rem }
.option {
  display: grid;
  grid-template-columns: 1fr auto;
  align-content: start;
  align-items: baseline;
  gap: 0.2rem 0.75rem;
  padding: 0.55rem 0.85rem 0.35rem;
  border: 1px solid color-mix(in oklab, var(--tier) 35%, transparent);
  border-radius: 0.7rem;
  background: var(--tier-soft);
  text-align: start;
  transition: box-shadow 0.15s, translate 0.15s;
}
.option:hover { box-shadow: 0 0 0 2px var(--tier); translate: 2px 0 }
.plan { color: var(--muted-foreground); overflow-wrap: anywhere }
.plan b { color: var(--tier); font-size: 1.05rem }
.outcome { font-size: 0.9rem; font-weight: 600 }

/* Two lines are kept for this, so that the buttons stay put from one feature to the next. */
.movers { grid-column: 1 / -1; display: flex; align-content: start; min-height: 2.9em; flex-wrap: wrap; gap: 0 0.75rem; font-size: 0.82rem; font-weight: 400 }
.ask { display: flex; justify-content: space-between; padding-inline: 0.85rem }
.plan kbd { margin-inline-end: 0.5rem; vertical-align: 0.1em }

@media (width < 40rem) {
  .face { min-height: 0 }
  .face h2 { font-size: 1.5rem }
  .movers { min-height: 1.7em }
}

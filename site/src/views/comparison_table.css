.comparison { display: grid; grid-template-columns: minmax(0, 1fr); gap: 0.75rem }

.plan-head { width: 22.5%; height: auto; padding: 0.7rem 0.25rem; background: var(--tier-soft); text-align: center; vertical-align: top; white-space: normal }
.plan-head > * { display: block }
.plan-head b { color: var(--tier); font-size: 0.95rem; overflow-wrap: anywhere }
.plan-head strong { color: var(--foreground); font: 600 1.5rem / 1.3 var(--font-heading) }
.plan-head small { font-weight: 400 }

.hint { font-size: 0.9rem }

.mark { position: relative; display: grid; place-items: center; width: 100%; min-height: 0; color: var(--tier) }
.mark :global(svg) { stroke-width: 3 }
.mark .stripes { width: 1.75rem; height: 0.7rem; border-radius: 3px }
.absent { width: 0.7rem; height: 1px; background: var(--input) }

/* The news stays at the foot of the window for as long as the table runs on below it.
   A cell that the keyboard goes to is scrolled clear of it. */
.news { position: sticky; bottom: 0.5rem; z-index: 3; border: 1px solid var(--border); box-shadow: var(--lifted); overflow-wrap: anywhere }
.news:empty { position: absolute; padding: 0; border: 0 }
.mark { scroll-margin-block: 1rem 9rem }

/* All three plans have to be in sight at once, even on a phone. */
.comparison :global(table) { width: 100%; min-width: 0; table-layout: fixed }
.comparison :global(td) { min-width: 0; padding-inline: 0; overflow-wrap: anywhere }
.plan-head small { white-space: normal }

/* The whole cell can be pressed, and only looks like a button under the pointer or the focus. */
@media screen {
  .comparison :global(td) { position: relative }
  .mark { position: absolute; inset: 0; height: 100%; border-radius: 0.4rem; outline-offset: -2px; touch-action: manipulation }
}

@media screen and (hover: hover) {
  .mark:hover { background: color-mix(in oklab, var(--tier) 16%, var(--card)) }
}

@media print {
  .hint, .news { display: none }
  .mark { outline: none }
}

@media (width < 40rem) {
  h2 { width: 100% }
  .plan-head { padding-inline: 0.1rem }
  .plan-head b { font-size: 0.82rem }
  .plan-head strong { font-size: 1.1rem }
  .plan-head small { font-size: 0.68rem }
}

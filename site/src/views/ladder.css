.ladder { --step: 4.875rem; --token: 2.1rem; --labels: 6.25rem; display: grid; gap: 0.6rem }
ul { margin: 0; padding: 0; list-style: none }
li { margin: 0 }

.scroller { display: flex; overflow-x: auto }

/* The plans' names stay put when there are enough prospects to scroll. */
.rungs { position: sticky; inset-inline-start: 0; z-index: 2; flex: none; width: var(--labels); background: var(--card) }
.rungs li {
  display: grid;
  align-content: center;
  height: var(--step);
  padding-inline-end: 0.4rem;
  border-block-start: 1px solid var(--border);
  line-height: 1.25;
}
.rungs b { overflow: hidden; color: var(--tier); text-overflow: ellipsis; white-space: nowrap }
.rungs small { color: var(--muted-foreground); font-variant-numeric: tabular-nums }

.climbers {
  display: flex;
  flex: 1 0 auto;
  justify-content: space-around;
  background: repeating-linear-gradient(var(--border) 0 1px, transparent 0 var(--step)) no-repeat;
  background-size: 100% calc(4 * var(--step) + 1px);
}
.climber { flex: 1 0 auto; width: 3.3rem; max-width: 8rem }

.column { display: grid; grid-template-columns: minmax(0, 1fr); gap: 0; width: 100%; padding: 0; border-radius: 0.5rem; line-height: 1.3; text-align: center; outline-offset: -2px }
.column small { color: var(--muted-foreground); font-size: 0.72rem; overflow: hidden; text-overflow: ellipsis }
.name { overflow: hidden; margin-top: 0.35rem; padding-inline: 1px; font-size: 0.8rem; text-overflow: ellipsis; white-space: nowrap }
.needs-it .name { font-weight: 700 }

.shaft { position: relative; height: calc(4 * var(--step)) }
.shaft > span { position: absolute; inset-inline: 0; margin-inline: auto }

.reach { background: color-mix(in oklab, var(--foreground) 6%, transparent) }
.shaft .reach {
  bottom: calc(var(--step) + 0.3rem);
  width: calc(var(--token) + 0.6rem);
  height: max(0rem, var(--rung) * var(--step) - 0.65rem);
  border-radius: 2rem;
  transition: height 0.5s var(--ease);
}

.token, .ghost-token {
  bottom: calc((var(--rung) + 0.5) * var(--step) - var(--token) / 2);
  display: grid;
  place-items: center;
  width: var(--token);
  height: var(--token);
  border: 2px dashed var(--tier);
  border-radius: 50%;
  background: var(--card);
  color: var(--tier);
  font-size: calc(var(--token) * 0.43);
  font-weight: 700;
  line-height: 1;
  transition: bottom 0.6s cubic-bezier(0.3, 1.25, 0.5, 1), background 0.4s, color 0.4s, border-color 0.4s;
}
.token.settled { border-style: solid; background: var(--tier); color: var(--card) }

.ghost-token { border: 2px solid var(--tier); background: color-mix(in oklab, var(--tier) 25%, var(--card)); animation: appear 0.2s }

/* A trail is thin where the move began, and wide where it ends. */
.trail {
  bottom: calc((var(--rung) + 0.5) * var(--step));
  width: calc(var(--token) * 0.6);
  height: calc(var(--span) * var(--step));
  background: var(--success-mark);
  opacity: 0.45;
  clip-path: polygon(0 0, 100% 0, 55% 100%, 45% 100%);
  animation: appear 0.5s;
}
.trail.down, .trail.away { background: var(--warning-mark); scale: 1 -1 }
.trail.away { background: var(--destructive) }
@keyframes appear { from { opacity: 0 } }

.dot, .needs-it .token::after { width: 0.6rem; height: 0.6rem; border-radius: 50%; background: var(--foreground) }
.needs-it .token::after { content: ""; position: absolute; top: -0.25rem; right: -0.25rem; box-shadow: 0 0 0 2px var(--card) }

.key { display: flex; flex-wrap: wrap; justify-content: end; gap: 0.15rem 1.1rem; color: var(--muted-foreground); font-size: 0.78rem }
.key span { display: inline-flex; align-items: center; gap: 0.35rem }
.sample { width: 0.85rem; height: 0.85rem; border: 1.5px dashed; border-radius: 50% }
.sample.settled { border-style: solid; background: currentColor }
.sample.reach { width: 0.65rem; border: 0; border-radius: 0.3rem; background: var(--accent) }

.notes { display: grid; gap: 0.6rem; font-size: 0.9rem; text-align: start; overflow-wrap: anywhere }
.notes q { font: italic 1.05rem / 1.3 var(--font-heading) }

@media (width >= 40rem) {
  .crowded { --step: 4.25rem; --token: 1.3rem }
  .crowded .climber { width: 1.45rem }
  .crowded .shaft .reach { width: 1.25rem }
  .crowded .token { border-width: 1.5px; font-size: 0.7rem }
  .crowded .needs-it .token::after { right: 0; width: 0.4rem; height: 0.4rem }
  .crowded .name { justify-self: center; max-height: 4.5rem; writing-mode: vertical-rl }
  .crowded .column small { display: none }
}

/* On a phone the names are turned on their side, so that a dozen columns fit. */
@media (width < 40rem) {
  .ladder { --step: 3rem; --token: 1.15rem; --labels: 4.9rem; font-size: 0.78rem }
  .rungs li { padding: 0 }
  .rungs small { font-size: 0.72rem }
  .climber { width: 1.25rem }
  .shaft .reach { width: 1.1rem }
  .token { border-width: 1.5px; font-size: 0.62rem }
  .dot, .needs-it .token::after { width: 0.4rem; height: 0.4rem }
  .needs-it .token::after { right: 0 }
  .name { justify-self: center; max-height: 3.5rem; writing-mode: vertical-rl }
  .column small { display: none }
}

@import "stet/look";

@palette { color: #3f51b5; gray: warm; buttons: ink }

:root {
  --font-heading: "Iowan Old Style", "Palatino Linotype", Charter, Georgia, "Liberation Serif", serif;
  --font-size: 15px;
  --background: var(--card);
  --paper: light-dark(#f6f2ea, #151412);
  --ease: cubic-bezier(0.2, 0.8, 0.2, 1);
  --lifted: 0 1px 2px rgb(40 30 10 / 0.06), 0 8px 24px -10px rgb(40 30 10 / 0.22);
}

:root, body { background: var(--paper) }

/* Every layout here spaces its parts with a gap. */
h1, h2, h3, p { margin: 0 }
h2 { font-family: var(--font-heading); font-size: 1.3rem }

/* Each plan has one color, wherever it appears. */
.tier-low { --tier: light-dark(#0b7261, #5fd0b8) }
.tier-middle { --tier: light-dark(#3352c4, #9db1ff) }
.tier-top { --tier: light-dark(#9a2f86, #f09ddc) }
.tier-none { --tier: light-dark(#6b645a, #a8a196) }
[class*="tier-"] { --tier-soft: color-mix(in oklab, var(--tier) 9%, var(--card)) }

/* Stripes always mean that something depends on an undecided feature. */
.stripes {
  background: repeating-linear-gradient(-45deg, var(--warning-mark) 0 2px, var(--warning-soft) 2px 6px);
}

.page { max-width: 82rem; margin-inline: auto; padding: 0 clamp(1rem, 3vw, 2rem) 3rem }

.top { display: flex; flex-wrap: wrap; align-items: center; gap: 0.5rem clamp(0.25rem, 2vw, 2rem); padding-block: 0.9rem }
.top h1 { font-size: 1.4rem }
.top [role="tablist"] { gap: 0 }
.top [role="tab"] { padding-inline: 0.6rem }
.tools { display: flex; gap: 0.15rem; margin-inline-start: auto }
.page > .alert { margin-block-end: 1rem }

.example-note { margin-block-end: 1.25rem; color: var(--muted-foreground) }
.panel.nothing { display: grid; justify-items: center; gap: 0.75rem; padding-block: 5rem; text-align: center }

.panel { padding: 1.1rem 1.25rem; border: 1px solid var(--border); border-radius: 1rem; background: var(--card) }

/* Two fields side by side, of which the second is short. */
.pair { display: grid; grid-template-columns: minmax(0, 3fr) minmax(0, 2fr); align-items: start; gap: 0.75rem }

dialog h2 { margin-block-end: 1rem; font-size: 1.45rem }
footer .apart { margin-inline-end: auto }

.section-head { display: flex; flex-wrap: wrap; align-items: center; gap: 0.5rem }
.section-head h2 { margin-inline-end: auto }

.tags { display: flex; flex-wrap: wrap; gap: 0.3rem }

/* What was done last, and who it moved. */
.news {
  display: flex;
  flex-wrap: wrap;
  gap: 0.1rem 0.9rem;
  padding: 0.6rem 0.85rem;
  border-radius: 0.6rem;
  background: var(--paper);
  font-size: 0.9rem;
}

.eyebrow {
  color: var(--muted-foreground);
  font: 600 0.72rem / 1.6 var(--font-sans);
  letter-spacing: 0.08em;
  text-transform: uppercase;
}

@media (width < 40rem) {
  .panel { padding: 0.9rem 0.75rem }
}

@media (prefers-reduced-motion: reduce) {
  *, ::before, ::after { animation: none !important; transition: none !important }
}

@media print {
  :root, body { background: none }
  .top [role="tablist"], button { display: none }
  .page { print-color-adjust: exact }
}

.revenue { font-variant-numeric: tabular-nums; white-space: nowrap }
.revenue.uncertain {
  text-decoration: underline dashed var(--warning-mark);
  text-decoration-thickness: 1.5px;
  text-underline-offset: 0.2em;
}

.meter { display: grid; gap: 0.5rem }
.meter header { display: flex; align-items: center; justify-content: space-between; gap: 1rem }
.headline { font: 600 clamp(1.6rem, 5vw, 2.1rem) / 1.15 var(--font-heading) }
.headline small { font: 400 1rem var(--font-sans); color: var(--muted-foreground) }

.bar { position: relative; height: 0.9rem; border-radius: 0.45rem; background: var(--secondary); overflow: hidden }
.bar div { position: absolute; inset: 0 auto 0 0; transition: width 0.5s var(--ease) }
.secured { background: var(--foreground) }
.bar .secured { display: flex }
.bar .slice { flex-grow: 1 }
.slice { background: var(--tier) }
.unreached { background: var(--secondary); box-shadow: inset 0 0 0 1px var(--border) }

.legend { display: flex; flex-wrap: wrap; gap: 0.15rem 1.25rem; font-size: 0.85rem; color: var(--muted-foreground) }
.legend i { display: inline-block; width: 0.7rem; height: 0.7rem; margin-inline-end: 0.4rem; border-radius: 2px }

.plans { display: grid; grid-template-columns: repeat(auto-fit, minmax(min(100%, 14rem), 1fr)); gap: 1rem }

.plan { display: flex; flex-direction: column; gap: 0.35rem; padding-block: 0.8rem 1rem; border-block-start: 3px solid var(--tier) }
.plan header { display: flex; align-items: center; gap: 0.4rem }
.plan h2 { color: var(--tier); font-size: 1.3rem; overflow-wrap: anywhere }
.plan header p { margin-inline-start: auto; color: var(--muted-foreground); font-size: 0.85rem; white-space: nowrap }
.plan header b { color: var(--foreground); font-size: 1.05rem }
.inherits { color: var(--muted-foreground); font-size: 0.85rem }

.features { flex: 1; min-height: 2.75rem }
.features:not(:has(.feature))::before {
  content: "Nothing yet";
  display: block;
  padding: 0.6rem;
  border: 1px dashed var(--border);
  border-radius: 0.5rem;
  color: var(--muted-foreground);
  font-size: 0.85rem;
  text-align: center;
}
.feature { flex: 1; overflow-wrap: anywhere }

.destination, .destination small { display: grid }

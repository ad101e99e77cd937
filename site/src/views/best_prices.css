.best-prices { display: grid; grid-template-columns: minmax(0, 1fr); gap: 0.9rem; overflow-wrap: anywhere; outline: none }
.best-prices > header p { font-size: 0.9rem }

.settings { display: grid; gap: 0.5rem; max-width: 32rem }
.setting { display: grid; grid-template-columns: minmax(0, 1fr) auto; align-items: center; gap: 0.75rem }
.setting label { margin: 0 }
.setting label[for] { gap: 0 }
.setting .input { width: 5rem }
.plan-name { color: var(--tier) }

.findings { display: grid; grid-template-columns: minmax(0, 1fr); gap: 0.9rem }
.today { padding: 0.7rem 0.85rem; border-radius: 0.6rem; background: var(--paper) }
.cautious b { font: 600 1.25rem var(--font-heading) }

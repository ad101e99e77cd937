.needs { display: grid; gap: 0.35rem }
.chip small { color: var(--primary-text); font-weight: 600 }

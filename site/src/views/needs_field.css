.needs { display: grid; gap: 0.35rem }
.chip .plain { flex: initial; min-width: 0; white-space: normal; overflow-wrap: anywhere; text-align: start }
.chip small { color: var(--primary-text); font-weight: 600; white-space: nowrap }

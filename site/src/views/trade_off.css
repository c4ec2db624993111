.grid { stroke: var(--faint-ink); stroke-opacity: 0.2 }
.forbidden { fill: var(--bad); fill-opacity: 0.13 }
.refusal { fill: var(--bad) }
.curve { fill: none; stroke: var(--scope); stroke-width: 2; stroke-linejoin: round }
circle { fill: var(--scope); stroke: var(--card); stroke-width: 2 }
.now { fill: var(--ink); stroke: var(--card); stroke-width: 3; paint-order: stroke; font-weight: 600 }
.limit { display: flex; align-items: center; justify-content: space-between; gap: 0.75rem }
.limit button { flex: none }

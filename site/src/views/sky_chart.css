.sky-chart { display: block; width: 100%; font-size: 12px; user-select: none }
.open { fill: var(--cover-open); stroke: var(--faint-ink); stroke-opacity: 0.5 }
.patch { stroke: var(--cover, var(--scope)); stroke-linecap: round }
.low-sky { fill: none; stroke: light-dark(#858585, #58595c) }
.graticule { fill: none; stroke: var(--faint-ink); stroke-opacity: 0.3 }

text { fill: var(--faint-ink); text-anchor: middle; dominant-baseline: central; paint-order: stroke; stroke-linejoin: round }
.cardinal { fill: var(--ink); font-size: 15px; font-weight: 700 }
.altitude { stroke: var(--cover-open); stroke-width: 5 }
.letter { fill: #0a0e1c; stroke: var(--scope); stroke-width: 5; font-size: 14px; font-weight: 700 }

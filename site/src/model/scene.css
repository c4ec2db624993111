.floor { color: #2a3352 }
.wall { color: #6f6a70 }
.wall.near { fill-opacity: 0.1; stroke: var(--cover-walls); stroke-opacity: 0.45; stroke-width: 0.6; pointer-events: none }
.roof { color: var(--cover-roof); fill-opacity: 0.5; stroke: #ef8d72; stroke-opacity: 0.6; stroke-width: 0.6; pointer-events: none }
.rail { stroke: #566083; stroke-width: 2; stroke-linecap: round }

.instrument { cursor: pointer }
.instrument text { fill: var(--scope); stroke: #0a0e1c; stroke-width: 2.5; paint-order: stroke; font-weight: 700 }
.pier { color: #a7b0c9 }
.tube { color: var(--scope) }
.saddle, .counterweight { color: color-mix(in srgb, var(--scope) 45%, #a7b0c9) }
.swept { fill: var(--scope); fill-opacity: 0.07; stroke: var(--scope); stroke-opacity: 0.45 }
.selected .swept { stroke-opacity: 1; stroke-width: 1.5 }
.flagged .swept { fill: var(--bad); fill-opacity: 0.3; stroke: var(--bad) }
.instrument circle { transition: opacity 0.8s }
.parked circle { opacity: 0.15 }
.struck { --scope: var(--bad); filter: drop-shadow(0 0 6px var(--bad)) }

.sight { color: white; fill: currentColor; pointer-events: none }
.sight.blocked { color: var(--bad) }
.sight path { stroke: currentColor; stroke-width: 1.2; stroke-dasharray: 2 4; stroke-linecap: round }

/* This lets the compass's letters be read through the building. */
@media (forced-colors: active) {
  .wall, .roof { fill-opacity: 0.25 }
}

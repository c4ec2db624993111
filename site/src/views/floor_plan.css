/* The fill covers the inner half of the stroke, so the walls are drawn outside the floor. */
.room { fill: var(--floor); stroke: var(--cover-walls); stroke-width: 10; paint-order: stroke }
.grid { stroke: var(--faint-ink); stroke-opacity: 0.14 }
.roof { fill: var(--cover-roof); fill-opacity: 0.22; stroke: var(--cover-roof); stroke-opacity: 0.7 }

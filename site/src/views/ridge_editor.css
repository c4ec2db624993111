.panorama { touch-action: none }
.night { fill: var(--cover-open) }
.mountains { fill: var(--cover-mountains); fill-opacity: 0.75 }
.crest { fill: none; stroke: var(--ink); stroke-width: 1.5 }
.grid { stroke: var(--faint-ink); stroke-opacity: 0.2 }

/* The unseen stroke makes a point easier to catch. */
circle { fill: var(--ink); stroke: transparent; stroke-width: 24; cursor: ns-resize }
circle:hover { fill: var(--primary) }

.fields.points { grid-template-columns: repeat(8, minmax(0, 1fr)) }

@media (width < 40rem) {
  .fields.points { grid-template-columns: repeat(4, minmax(0, 1fr)) }
}

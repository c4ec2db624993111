.walls { fill: var(--floor); stroke: var(--cover-walls); stroke-width: 10; paint-order: stroke }
.slopes { fill: none; stroke: var(--cover-roof); stroke-width: 3; stroke-linecap: round; stroke-linejoin: round }
.gable { fill: var(--cover-roof); fill-opacity: 0.3; stroke: var(--cover-roof) }
.leader { stroke: var(--faint-ink); stroke-dasharray: 2 3 }
.beam { text-anchor: start }
.wall { text-anchor: end }

/* Seen from the end, telescopes stand behind one another, so each lets the others show through. */
.section :global(.piece) { cursor: ns-resize; opacity: 0.55 }
.section :global(.piece.selected) { opacity: 0.85 }
.section :global(.piece.selected) :is(.tube, .counterweight) { stroke: var(--ink); stroke-width: 1.5 }
.section :global(.piece.flagged) :is(.tube, .counterweight) { stroke: var(--bad); stroke-width: 3 }

/* A letter that's seen through is too faint for a high-contrast theme, so only the shapes are. */
@media (forced-colors: active) {
  .section :global(.piece), .section :global(.piece.selected) { opacity: 1 }
  .section :global(.piece) path { opacity: 0.55 }
  .section :global(.piece.selected) path { opacity: 0.85 }
}

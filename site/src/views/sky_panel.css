.hidden-share { color: var(--faint-ink); text-align: end; white-space: nowrap }
.hidden-share span { display: block }
.hidden-share strong { color: var(--scope); font-size: 1.25rem; font-variant-numeric: tabular-nums }

.aimable { max-width: 30rem; margin-inline: auto; border-radius: 50%; cursor: crosshair }
.crosshair { fill: none; stroke: white; stroke-width: 1.5; filter: drop-shadow(0 0 2px black) }

.reading { overflow: hidden; color: var(--faint-ink); text-align: center; text-overflow: ellipsis; white-space: nowrap }
.reading strong { color: var(--ink) }

.shares { display: grid; gap: 0.2rem; margin: 0; padding: 0; list-style: none }
.shares li { display: grid; grid-template-columns: auto 5.2rem 1fr 3.6rem; align-items: center; gap: 0.5rem; margin: 0 }
.swatch { width: 0.8rem; height: 0.8rem; border: 1px solid #fff4; border-radius: 50%; background: var(--cover) border-box }
.bar { overflow: hidden; border-radius: 3px; background: #ffffff10 }
.bar span { display: block; height: 6px; background: var(--faint-ink) }
.number { text-align: end }

.lowest-altitude { display: flex; align-items: center; justify-content: space-between; font-weight: 400 }
.lowest-altitude .input { width: 6rem }
.lowest-altitude :global(input) { min-width: 0; width: 100% }

@media (forced-colors: active) {
  .aimable { border-radius: var(--radius); outline-color: CanvasText }
  .swatch { forced-color-adjust: none; border-color: CanvasText }
  .bar span { background: CanvasText }
}

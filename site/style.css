@import "stet/look";

@palette { color: #f2b04a; gray: cool }

/* The planner is always dark, like the sky that it draws, and the final sheet is always light. */
:root {
  color-scheme: dark;
  --font-size: 14px;
  --font-heading: "Iowan Old Style", "Palatino Linotype", Palatino, Georgia, serif;
  --radius: 8px;
  --background: light-dark(white, #0a0e1c);
  --card: light-dark(white, #121829);
  --popover: light-dark(white, #181f35);
  --border: light-dark(#d9dce6, #252e4a);

  --ink: light-dark(#171c2e, #e8ecf8);
  --faint-ink: light-dark(#565f7a, #9aa6c6);
  --good: light-dark(#14713f, #6fdca0);
  --bad: light-dark(#c02626, #ff7373);
  --floor: light-dark(#f6f4ee, #1a2238);
  --cover-open: light-dark(#eef3ff, #0c1847);
  --cover-walls: #b9a487;
  --cover-roof: #c9583e;
  --cover-mountains: #7686bd;
}

.scope-0 { --scope: #ffc65c }
.scope-1 { --scope: #52d6cd }
.scope-2 { --scope: #d79bff }
.scope-3 { --scope: #a9e06a }
.scope-4 { --scope: #6cbcff }
.scope-5 { --scope: #ff9ccb }
.scope-6 { --scope: #c5cfd3 }
.scope-7 { --scope: #ffa06b }

.cover-open { --cover: var(--cover-open) }
.cover-walls { --cover: var(--cover-walls) }
.cover-roof { --cover: var(--cover-roof) }
.cover-mountains { --cover: var(--cover-mountains) }
.cover-neighbors { --cover: conic-gradient(#ffc65c 25%, #52d6cd 0 50%, #d79bff 0 75%, #a9e06a 0) }

.panel {
  display: flex;
  flex-direction: column;
  gap: 0.7rem;
  min-width: 0;
  padding: 0.9rem;
  border: 1px solid var(--border);
  border-radius: 12px;
  background: var(--card);
}

.panel > header { display: flex; align-items: center; justify-content: space-between; gap: 0.5rem }
.panel h2 { margin: 0; font: 500 1.2rem var(--font-heading); overflow-wrap: anywhere }
.panel p { margin: 0; overflow-wrap: anywhere }
.hint { color: var(--faint-ink); font-size: 0.8rem }

.fields { display: grid; grid-template-columns: repeat(auto-fill, minmax(7.5rem, 1fr)); align-items: end; gap: 0.55rem }
.fields label { gap: 0.15rem; color: var(--faint-ink); font-size: 0.8rem; font-weight: 400 }
.fields :is(input, select) { min-width: 0; width: 100%; color: var(--ink) }

.token {
  display: inline-grid;
  flex: none;
  place-items: center;
  width: 1.4rem;
  height: 1.4rem;
  border-radius: 50%;
  background: var(--scope);
  color: #0a0e1c;
  font-size: 0.75rem;
  font-weight: 700;
}

/* Pointer positions are scaled by a drawing's width, so it has no border or padding of its own. */
.drawing { display: block; width: 100%; font-size: 12px; user-select: none }
:where(.drawing) text { fill: var(--faint-ink); text-anchor: middle; dominant-baseline: central }

@media (width < 40rem) {
  .drawing { font-size: 18px }
}

/* A piece is one telescope in a flat drawing. */
.piece { cursor: grab; outline: none }
.piece:active { cursor: grabbing }
.piece:focus-visible { outline: 2px solid var(--ink); outline-offset: 2px }
.drawing:has(.piece) { touch-action: none }
.piece .swept { fill: var(--scope); fill-opacity: 0.09; stroke: var(--scope); stroke-dasharray: 3 4 }
.piece.selected .swept { fill-opacity: 0.18; stroke-width: 2; stroke-dasharray: none }
.piece.flagged .swept { fill: var(--bad); fill-opacity: 0.28; stroke: var(--bad) }
.piece .pier { fill: #737d99 }
.piece .tube { fill: var(--scope) }
.piece :is(.saddle, .counterweight) { fill: color-mix(in srgb, var(--scope) 55%, #3a4260) }
.piece .letter { fill: #0a0e1c; font-weight: 700; stroke: var(--scope); stroke-width: 3; paint-order: stroke }
.piece .name { fill: var(--ink); pointer-events: none }

/* A high-contrast theme replaces the panels' colors but not a drawing's, so each drawing brings the
   background that it was made for. Colors that stand for something are kept too. */
@media (forced-colors: active) {
  .drawing, .sky-chart, .token { forced-color-adjust: none }
  .drawing, .sky-chart { --faint-ink: var(--ink); border-radius: var(--radius); background: var(--card) }
  .piece .name { stroke: var(--floor); stroke-width: 4; stroke-linejoin: round; paint-order: stroke }
}

@media print {
  :root:has(.sheet) { color-scheme: light }
}

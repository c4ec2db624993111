.sheet {
  display: grid;
  grid-template-columns: minmax(0, 1fr);
  gap: 1.2rem;
  max-width: 64rem;
  margin: 0 auto;
  padding: clamp(1rem, 4vw, 2.5rem);
  border-radius: 6px;
  background: white;
  color: var(--ink);
}

header { display: flex; flex-wrap: wrap; align-items: center; gap: 1rem; padding-bottom: 0.8rem; border-bottom: 2px solid }
h2 { margin: 0; font: 500 2rem var(--font-heading) }
h3 { margin: 0; font: 500 1.3rem var(--font-heading) }
p { margin: 0.2rem 0 }
section, figure { break-inside: avoid }

.exports { margin-inline-start: auto }
.overview { display: grid; grid-template-columns: 3fr 2fr; align-items: center; gap: 1.5rem }
.overview :global(.piece:not(.flagged) .swept) { fill-opacity: 0.18; stroke: var(--faint-ink); stroke-width: 1; stroke-dasharray: 3 4 }
.who { display: inline-flex; align-items: center; gap: 0.5rem }
.charts { display: grid; grid-template-columns: repeat(4, 1fr); gap: 0.8rem }
figure { margin: 0; text-align: center; overflow-wrap: anywhere }

/* This keeps every column on a sheet of paper. Words that follow a figure get a wider gap. */
@media print, (width < 56rem) {
  .sheet :global(:is(th, td)) { padding-inline: 0.5rem; font-size: 0.78rem }
  .sheet :global(.numeric + :not(.numeric)) { padding-inline-start: 1.25rem }
  .sheet :global(td.wrap) { min-width: 7rem }
}

@media screen and (width < 44rem) {
  .overview { grid-template-columns: 1fr }
  .charts { grid-template-columns: 1fr 1fr }
}

@media print {
  .sheet { padding: 0; print-color-adjust: exact }
  .exports { display: none }

  /* On paper, a heading's arrow for sorting would come after it, and push it off its figures. */
  .sheet :global(th svg) { display: none }

  /* Paper can't be scrolled, so a long name has to break. How it parks mustn't. */
  .who { overflow-wrap: anywhere }
  .sheet :global(.numeric + :not(.wrap)) { white-space: nowrap }
}

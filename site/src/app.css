.app { max-width: 100rem; margin: 0 auto; padding: 0 1rem 1rem }

.top-bar { display: flex; flex-wrap: wrap; align-items: center; gap: 0.5rem 1rem; padding: 0.7rem 0 }
h1 { margin: 0; font-size: 1.5rem; font-weight: 500 }
.actions { margin-inline-start: auto }

.workbench {
  display: grid;
  grid-template: "telescopes drawings sky" / 19rem minmax(0, 1.75fr) minmax(0, 1fr);
  align-items: start;
  gap: 0.75rem;
}

.column { display: grid; grid-template-columns: minmax(0, 1fr); gap: 0.75rem }
.lead { margin: 0.2rem 0.2rem 0; color: var(--faint-ink) }
.telescopes { grid-area: telescopes }
.drawings { grid-area: drawings }
.sky { grid-area: sky }

/* The chart stays in sight while the page is scrolled down to the editor. */
@media (width >= 72rem) {
  .sky, .telescopes { position: sticky; top: 0.75rem }
}

/* Checks stays in sight too, since the form above it scrolls if the window can't hold both. If it
   came first, the fields would move under the pointer whenever a problem came or went. */
@media screen and (width >= 72rem) and (height >= 36rem) {
  .telescopes { grid-template-rows: auto minmax(0, 1fr) auto; max-height: calc(100dvh - 4.25rem) }
  .checks { max-height: 40dvh }

  /* Some browsers hide their scroll bars, so a panel's bottom edge glows while there's more below. */
  .telescopes > :global(.panel) {
    overflow-y: auto;
    scrollbar-width: thin;
    background:
      linear-gradient(var(--card) 0 0) bottom / 100% 0.9rem no-repeat local,
      linear-gradient(transparent, #9aa6c666) bottom / 100% 0.9rem no-repeat,
      var(--card);
  }
}

@media (width < 72rem) {
  .workbench {
    grid-template: "drawings sky" auto "drawings telescopes" 1fr / minmax(0, 1fr) 19rem;
  }
}

@media (width < 50rem) {
  .app { padding-inline: 0.6rem }
  .workbench { grid-template: "drawings" "sky" "telescopes" / minmax(0, 1fr) }

  /* With a line to itself, a longer verdict can't move the page in the middle of a drag. */
  h1, .actions { flex-basis: 100% }
  .actions { justify-content: space-between; gap: 0 }
}

@media print {
  .top-bar { display: none }
}

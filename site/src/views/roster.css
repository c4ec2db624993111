.roster { display: grid; grid-template-columns: minmax(0, 1fr); margin-inline: -0.4rem }
.entry { display: flex; align-items: center; gap: 0.5rem; padding: 0.35rem 0.4rem; border-radius: 8px; text-align: start }
.entry:hover { background: #ffffff0c }
.entry[aria-pressed="true"] { background: color-mix(in srgb, var(--scope) 16%, transparent); font-weight: 600 }
.name { flex: 1; overflow: hidden; text-overflow: ellipsis; white-space: nowrap }
.flag { display: flex; color: var(--bad) }
small { color: var(--faint-ink); font-variant-numeric: tabular-nums; white-space: nowrap }

.measurements { padding-top: 0.7rem; border-top: 1px solid var(--border) }
.whole-row { grid-column: 1 / -1 }
.worked-out { display: flex; flex-wrap: wrap; gap: 0 1rem }
.worked-out strong { color: var(--ink) }

/* A long name wraps, since cutting it short would lose a namesake's letter. */
.remove { align-self: start; max-width: 100%; color: var(--faint-ink); text-align: start; white-space: normal; overflow-wrap: anywhere }

@media (forced-colors: active) {
  .entry[aria-pressed="true"] { background: Highlight; color: HighlightText }
  .flag, small { color: inherit }
}

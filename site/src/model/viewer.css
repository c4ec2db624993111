.viewer { gap: 0; overflow: hidden; padding: 0 }
.drawing { cursor: ew-resize; outline-offset: -2px; touch-action: pan-y }
footer { display: flex; align-items: center; gap: 0.75rem; min-height: 2.6rem; padding: 0.2rem 0.9rem }
footer button { flex: none }
.struck { color: var(--bad) }
footer p.facing { flex: none; margin-inline-start: auto }

@media (width < 40rem) {
  .facing { display: none }
}

.verdict, li { --tone: var(--good) }
.failing { --tone: var(--bad) }

.verdict {
  margin: 0;
  padding: 0.25rem 0.8rem;
  border: 1px solid color-mix(in srgb, var(--tone) 45%, transparent);
  border-radius: 1rem;
  background: color-mix(in srgb, var(--tone) 12%, transparent);
  color: var(--tone);
  font-weight: 600;
  white-space: nowrap;
}

.findings { display: grid; gap: 0.4rem; margin: 0; padding: 0; list-style: none }
li { display: flex; gap: 0.5rem; margin: 0; overflow-wrap: anywhere }
li :global(svg) { flex: none; margin-top: 0.2em; color: var(--tone) }
.unchecked { margin: 0; color: var(--faint-ink) }

@media (forced-colors: active) {
  li :global(svg) { color: inherit }
}

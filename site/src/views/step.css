.step {
  display: grid;
  grid-template-columns: minmax(0, 1fr);
  gap: 0.75rem;
  max-width: none;
  padding: 0.85rem 1.1rem;
}

.step:not(.current) { box-shadow: none }
.step:not(.current, .passed) { border-style: dashed; background: none; color: var(--muted-foreground) }
.current { padding-bottom: 1.1rem; border-color: color-mix(in srgb, var(--primary) 55%, var(--rule)) }
.passed { gap: 0.4rem }

header { display: flex; align-items: center; gap: 0.65rem }
h2 { flex: 1; margin: 0; font-size: 1.2rem; letter-spacing: 0; color: inherit }

.count {
  display: grid;
  flex: none;
  place-content: center;
  width: 1.7rem;
  height: 1.7rem;
  border: 1.5px solid;
  border-radius: 50%;
  font-size: 0.85rem;
  font-weight: 700;
}

.current .count { border: none; background: var(--primary); color: var(--primary-foreground) }
.passed .count { color: var(--good) }

.gauge { display: flex; align-items: center; gap: 3px; font-size: 0.8rem; color: var(--muted-foreground) }
.gauge i { width: 6px; height: 14px; border-radius: 2px; background: var(--rule) }
.gauge i:first-of-type { margin-left: 0.3rem }
.gauge .lit { background: var(--primary-text) }

.mended, .reason { margin: 0; font-size: 0.85rem; color: var(--muted-foreground) }

.note {
  --tone: var(--primary-text);
  display: grid;
  gap: 0.2rem;
  scroll-margin-bottom: 4.5rem;
  padding: 0.65rem 0.9rem;
  border: 1px solid color-mix(in srgb, var(--tone) 45%, transparent);
  border-radius: 0.6rem;
  background: color-mix(in srgb, var(--tone) 6%, var(--paper));
}

.note[data-mark="mistake"] { --tone: var(--caution) }
.note[data-mark="dangerous"] { --tone: var(--harm); border: 2px solid var(--tone) }
.note strong { color: var(--tone) }
.note p { margin: 0; overflow-wrap: anywhere }

@media (max-width: 58rem) {
  .step { gap: 0.5rem; padding: 0.7rem 0.8rem; font-size: 0.92rem }
  h2 { font-size: 1rem }
  .badge { font-size: 0.78rem }
}

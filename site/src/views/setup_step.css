.tally { display: flex; flex-wrap: wrap; gap: 0.4rem 1.2rem; margin: 0; color: var(--muted-foreground) }

b {
  margin-left: 0.15rem;
  padding: 0.15rem 0.55rem;
  border-radius: 1rem;
  background: var(--desk);
  color: var(--foreground);
  overflow-wrap: anywhere;
}

.matched b { background: color-mix(in srgb, var(--good) 14%, var(--paper)); color: var(--good) }

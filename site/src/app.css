.page {
  display: grid;
  grid-template: auto 1fr auto / minmax(0, 1fr);
  gap: 1.1rem;
  max-width: 80rem;
  min-height: 100dvh;
  margin: 0 auto;
  padding: 0.6rem clamp(0.75rem, 2.5vw, 2rem) 1rem;
}

header {
  display: flex;
  flex-wrap: wrap;
  align-items: center;
  justify-content: space-between;
  gap: 0.25rem 2rem;
}

.name {
  display: flex;
  align-items: center;
  gap: 0.6rem;
  margin: 0;
  font: 700 1.25rem var(--font-heading);
}

footer { text-align: center; font-size: 0.82rem; color: var(--muted-foreground) }
main :global([role="tabpanel"]) { margin: 0; padding: 0 }
.alert { margin: 0 0 1rem }

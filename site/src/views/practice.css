.practice {
  display: grid;
  grid-template-columns: 24.5rem minmax(0, 1fr);
  gap: 1rem 1.5rem;
  align-items: start;
}

header { grid-column: 1 / -1; display: flex; align-items: end; justify-content: space-between; gap: 1.5rem }
.controls { display: grid; flex: none; grid-template-columns: auto auto; column-gap: 0.5rem }

/* This wraps to the controls' width, and takes no room while it's empty. */
.controls p { grid-column: 1 / -1; contain: inline-size; margin: 0; font-size: 0.85rem; color: var(--primary-text) }
#topic-notice { scroll-margin-bottom: 2rem }
.controls span { display: block; margin-top: 0.35rem; line-height: 1.3 }
select { width: 11.5rem }
select, button { border: 1px solid var(--input); background-color: var(--paper) }
.review { color: var(--primary-text) }
h1 { outline: none; scroll-margin-top: 10rem }
.steps { display: grid; grid-template-columns: minmax(0, 1fr); gap: 0.7rem }

@media (max-width: 58rem) {
  .practice { display: flex; flex-direction: column; align-items: stretch; gap: 0.7rem }

  /* The controls move below the work, to keep the question close to its facts. */
  header { display: contents }
  .controls { order: 1; justify-content: center }
}

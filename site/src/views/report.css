.report { display: grid; grid-template-columns: minmax(0, 1fr); gap: 1rem }
.report > button { justify-self: start }
button { border: 1px solid var(--rule); background: var(--paper) }

section { display: grid; grid-template-columns: minmax(0, 1fr); gap: 0.7rem; padding: 1rem 1.1rem }
h2 { margin: 0; font-size: 1.15rem }

.topic { display: flex; flex-wrap: wrap; align-items: center; gap: 0.15rem 0.5rem }
.ladder { display: flex; flex-wrap: wrap; align-items: center; gap: 0.15rem 0.5rem; padding-block: 0.3rem }
.ladder b { font-weight: 550 }
.ladder small { flex: 100%; font-size: 0.78rem }
.rungs { display: grid; flex: 100%; grid-template-columns: repeat(4, minmax(0, 2.6rem)); gap: 3px }
.rungs i { height: 0.4rem; border-radius: 2px; background: var(--rule) }
.rungs .reached { background: var(--primary-text) }

.slip { display: grid; grid-template-columns: minmax(0, 11rem) minmax(3rem, 1fr) 5.5rem; align-items: center; gap: 0.8rem }
.slip b { font-weight: 550 }
.slip span { text-align: end; color: var(--muted-foreground) }
.track { border-radius: 3px; background: var(--desk) }
.track div { height: 0.7rem; border-radius: inherit; background: var(--primary-text) }
[data-mark="mistake"] .track div { background: #e5a03a }
[data-mark="dangerous"] .track div { background: var(--harm) }

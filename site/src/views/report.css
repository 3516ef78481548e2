.report { display: grid; grid-template-columns: minmax(0, 1fr); gap: 1rem }
.report > button { justify-self: start; border: 1px solid var(--rule); background: var(--paper) }
.ladders { display: grid; grid-template-columns: repeat(auto-fit, minmax(min(18rem, 100%), 1fr)); gap: 1rem }

section { display: grid; grid-template-columns: minmax(0, 1fr); gap: 0.7rem; padding: 1rem 1.1rem }
h2 { display: flex; align-items: center; justify-content: space-between; margin: 0; font-size: 1.15rem }

ol { display: grid; grid-template-columns: repeat(4, 1fr); gap: 4px; margin: 0; padding: 0; list-style: none }
li { margin: 0; font-size: 0.7rem; line-height: 1.25; text-align: center; color: var(--muted-foreground) }
li::before { content: ""; display: block; height: 0.6rem; margin-bottom: 0.4rem; border-radius: 3px; background: var(--rule) }
li.reached::before { background: var(--primary-text) }
li[aria-current] { font-weight: 700; color: var(--foreground) }

.slip { display: grid; grid-template-columns: minmax(0, 11rem) minmax(3rem, 1fr) 5.5rem; align-items: center; gap: 0.8rem }
.slip b { font-weight: 550 }
.slip span { text-align: end; color: var(--muted-foreground) }
.track { border-radius: 3px; background: var(--desk) }
.track div { height: 0.7rem; border-radius: inherit; background: var(--primary-text) }
[data-mark="mistake"] .track div { background: #e5a03a }
[data-mark="dangerous"] .track div { background: var(--harm) }

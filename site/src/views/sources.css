.sources { display: grid; gap: 0.8rem; --ink: var(--primary-text) }
.facts { display: flex; flex-wrap: wrap; gap: 0.4rem }

.fact {
  display: grid;
  flex: 1 1 auto;
  align-content: center;
  justify-content: start;
  gap: 0;
  min-height: 2.5rem;
  padding: 0.35rem 0.65rem;
  border: 1.5px dashed color-mix(in srgb, var(--ink) 55%, transparent);
  border-radius: 0.5rem;
  background: var(--paper);
  color: var(--foreground);
  font-weight: 650;
  line-height: 1.3;
  text-align: start;
  opacity: 1;
  transition: background 0.15s, translate 0.15s;
}

.fact small { font-size: 0.72rem; font-weight: 400; color: var(--muted-foreground) }
.fact:disabled { border: 1.5px solid var(--rule); cursor: default }
.fact:enabled:hover { translate: 0 -1px; border-style: solid; border-color: var(--ink) }
.fact.used { border: 1.5px solid var(--ink); background: color-mix(in srgb, var(--ink) 11%, var(--paper)) }
.fact.suggested { border: 1.5px solid var(--caution); box-shadow: 0 0 0 3px #ffb34788; animation: beckon 1.6s 4 }

@keyframes beckon { 50% { box-shadow: 0 0 0 7px #ffb34744 } }

.order { padding: 0.8rem 0.9rem 0.9rem }
.order p { margin: 0.15rem 0 0.55rem; font: italic 1.15rem var(--font-heading) }

.label { overflow: hidden; --ink: light-dark(oklch(45% 0.12 var(--hue)), oklch(80% 0.1 var(--hue))) }

.label header {
  display: flex;
  align-items: center;
  justify-content: space-between;
  padding: 0.7rem 1.2rem 0.7rem 0.9rem;
  border-bottom: 5px solid oklch(80% 0.11 calc(var(--hue) + 40));
  background: linear-gradient(110deg, oklch(43% 0.11 var(--hue)) 72%, oklch(51% 0.12 var(--hue)) 72.2%);
  color: white;
}

.label h2 { margin: 0; font: 800 1.7rem/1.1 var(--font-sans); letter-spacing: -0.02em; color: inherit }
.label header p { margin: 0.1rem 0 0; font-size: 0.88rem }
.label svg { height: 4rem; fill: none; stroke: white; stroke-width: 2; stroke-linecap: round; stroke-linejoin: round }
.label .outline { fill: #ffffff22 }
.label .facts { padding: 0.8rem 0.9rem 0 }

.label footer {
  display: flex;
  align-items: center;
  gap: 0.7rem;
  padding: 0.7rem 0.9rem;
  font-size: 0.72rem;
  color: var(--muted-foreground);
}

.barcode {
  width: 4.5rem;
  height: 1.1rem;
  background:
    repeating-linear-gradient(90deg, currentColor 0 1px, transparent 1px 4px),
    repeating-linear-gradient(90deg, currentColor 0 2px, transparent 2px 11px);
}

.conversions { display: grid; gap: 0.45rem; font-size: 0.86rem }
.conversions .fact { justify-content: center; padding-inline: 0.45rem; font-size: inherit; font-weight: 550 }

@media (max-width: 58rem) {
  .sources { gap: 0.6rem }
  .label header { padding-block: 0.4rem }
  .label h2 { font-size: 1.3rem }
  .label svg { height: 2.8rem }
  .label footer { padding-block: 0.45rem }
}

@import "stet/look";

@palette { color: #0f6b66; gray: warm }

:root {
  --radius: 0.6rem;
  --font-size: 1rem;
  --font-heading: Charter, "Iowan Old Style", Georgia, "Liberation Serif", serif;
  --desk: light-dark(#f4f0e8, #151716);
  --paper: light-dark(#fffefb, #202322);
  --rule: light-dark(#ddd6c8, #3a3e3c);
  --lift: 0 1px 2px #0000000f, 0 6px 18px -10px #00000033;
  --good: light-dark(#17703c, #74d69a);
  --caution: light-dark(#8f5400, #f2bd63);
  --harm: light-dark(#b3261e, #ff968c);
}

body { background: var(--desk) }
h1 { margin: 0.15rem 0 0; font-size: clamp(1.35rem, 3vw, 1.9rem); line-height: 1.15 }

.sheet {
  background: var(--paper);
  border: 1px solid var(--rule);
  border-radius: 0.9rem;
  box-shadow: var(--lift);
}

.eyebrow {
  margin: 0;
  font: 700 0.72rem var(--font-sans);
  letter-spacing: 0.09em;
  text-transform: uppercase;
  color: var(--muted-foreground);
}

.prompt { margin: 0; color: var(--muted-foreground) }

/* The line that a result or an answer is written on. */
.entry { display: flex; flex-wrap: wrap; align-items: center; gap: 0.5rem 0.7rem; margin: 0; font-size: 1.15rem; font-weight: 650 }
.entry input { width: 9.5rem; height: 2.9rem; font: inherit }

@media (prefers-reduced-motion: reduce) {
  *, ::before, ::after { animation: none !important; transition: none !important }
}

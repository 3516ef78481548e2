.chain {
  display: flex;
  flex-wrap: wrap;
  align-items: center;
  gap: 0.9em 0;
  margin: 0;
  padding: 0;
  list-style: none;
  font-size: 1.1rem;
  outline: none;
}

.chain.editable {
  justify-content: center;
  min-height: 9.5em;
  padding: 1.1em 0.9em;
  border-radius: 0.7rem;
  background: radial-gradient(var(--rule) 1px, transparent 1.5px) 0 0 / 16px 16px, var(--desk);
}

li { display: flex; align-items: center; margin: 0 }
li + li::before { content: "×"; padding-inline: 0.45em; color: var(--muted-foreground) }
li.muted { margin: auto; font-size: 0.95rem }

.tile { position: relative }
.face { display: grid; text-align: center; font-weight: 650; white-space: nowrap }
.term { padding: 0.15em 0.25em }
.term + .term { border-top: 2px solid }

.flip {
  display: grid;
  grid-template-columns: 1fr;
  gap: 0;
  min-width: 5em;
  padding: 0.55em 0.5em 0.3em;
  border: 1px solid var(--rule);
  border-radius: 0.6em;
  background: var(--paper);
  box-shadow: 0 3px 0 var(--rule), var(--lift);
  font-size: inherit;
  line-height: 1.5;
}

.flip:hover { border-color: var(--primary) }
.at-fault .flip { border-color: var(--harm); box-shadow: 0 3px 0 var(--harm), 0 0 0 1px var(--harm) }
.flip .face { animation: turn 0.3s ease-out }

.flip small {
  display: flex;
  align-items: center;
  justify-content: center;
  gap: 0.2rem;
  font-size: 0.72rem;
  color: var(--muted-foreground);
}

.remove {
  position: absolute;
  inset: -0.65rem -0.6rem auto auto;
  display: grid;
  place-content: center;
  width: 1.5rem;
  height: 1.5rem;
  min-height: 0;
  border: 1px solid var(--rule);
  border-radius: 50%;
  background: var(--paper);
  color: var(--muted-foreground);
  font-size: 0.75rem;
}

.remove:hover { border-color: currentColor; color: var(--harm) }

.gap {
  min-width: 5em;
  padding: 0.9em 0.5em;
  border: 2px dashed color-mix(in srgb, currentColor 45%, transparent);
  border-radius: 0.6em;
  color: var(--muted-foreground);
  font-weight: 400;
}

.gap .term + .term { border-top-width: 1px }

.unit { position: relative; display: inline-block }
.unit[data-family="mass"] { color: light-dark(#7336b8, #cba6ff) }
.unit[data-family="volume"] { color: light-dark(#1260b3, #84bdff) }
.unit[data-family="time"] { color: light-dark(#9a5200, #f2bd63) }
.unit[data-family="body"] { color: light-dark(#b32463, #ff9cc4) }
.unit[data-family="count"] { color: light-dark(#17703c, #74d69a) }

.canceled::after {
  content: "";
  position: absolute;
  inset: 58% -0.15em auto;
  border-top: 1.5px solid var(--foreground);
  rotate: -24deg;
  animation: strike 0.3s 0.2s ease-out backwards;
}

@keyframes turn { from { transform: perspective(20em) rotateX(110deg) } }
@keyframes strike { from { clip-path: inset(0 100% 0 0) } to { clip-path: inset(0) } }

@media (max-width: 58rem) {
  .chain { font-size: 0.88rem }
  .chain.editable { min-height: 6em; padding: 1em 0.7em 0.8em }
}

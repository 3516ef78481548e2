.entry input { width: 11rem }
.outcome { display: flex; flex-wrap: wrap; align-items: center; justify-content: space-between; gap: 0.3rem 2rem }
.answer { margin: 0; font: 700 2.4rem/1.1 var(--font-heading); color: var(--good); white-space: nowrap }

.ruler {
  --tick: linear-gradient(currentColor, currentColor) no-repeat;
  position: relative;
  display: grid;
  grid-template-columns: 1fr auto 1fr;
  align-items: baseline;
  max-width: 26rem;
  margin: 2rem 2rem 0;
  padding-top: 0.7rem;
  border-top: 2px solid;
  background: var(--tick) 0 0 / 2px 10px, var(--tick) 50% 0 / 1px 8px, var(--tick) 100% 0 / 2px 10px;
  font-weight: 650;
}

.ruler span { justify-self: start; translate: -50% }
.ruler span:last-child { justify-self: end; translate: 50% }
.ruler small { font-weight: 400; color: var(--muted-foreground) }

.pointer { position: absolute; bottom: calc(100% - 5px); translate: -50%; color: var(--primary-text) }

.pointer::after {
  content: "";
  display: block;
  width: 12px;
  height: 12px;
  margin: auto;
  border-radius: 50%;
  background: currentColor;
}

.reminders {
  margin: 0 0 0 0.6rem;
  padding: 0;
  list-style: none;
  font-size: 0.85rem;
  font-weight: 400;
  color: var(--muted-foreground);
}

.reminders li { margin: 0 }
.unsafe { color: var(--harm) }

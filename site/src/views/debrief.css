.debrief { display: flex; flex-wrap: wrap; align-items: center; gap: 0.8rem; padding: 0.9rem 1.1rem }
h2 { flex: 100%; margin: 0; font-size: 1rem }
dl { display: grid; flex: 99 1 26rem; grid-template-columns: repeat(3, 1fr); gap: 0.8rem; margin: 0 }
dl > div { display: block }
dd { display: grid; margin: 0.1rem 0 0; line-height: 1.35 }
small { color: var(--muted-foreground) }
.advanced b, .advanced small { color: var(--good) }
.following { flex: 100%; margin: 0; font-size: 0.9rem; color: var(--harm) }
button { flex: 1 0 auto; min-height: 2.8rem; scroll-margin-bottom: 2rem }

@media (max-width: 58rem) {
  dl { gap: 0.5rem; font-size: 0.88rem }
}

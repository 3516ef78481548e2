.guide { display: grid; gap: 1rem }
.stages { display: grid; grid-template-columns: repeat(auto-fit, minmax(min(19rem, 100%), 1fr)); gap: 1rem }
section { display: grid; grid-template-rows: auto 1fr; gap: 0.7rem; padding: 1rem 1.1rem }
h2, p, dl, dd { margin: 0 }
h2 { font-size: 1.15rem }
dl { display: grid; grid-template-columns: auto 1fr; align-items: baseline; gap: 0.45rem 1rem }

.stages dl { padding-top: 0.7rem; border-top: 1px solid var(--rule); font-size: 0.9rem }

@media (max-width: 36rem) {
  .marks dl { grid-template-columns: 1fr; gap: 0.2rem }
  .marks dd { margin-bottom: 0.5rem }
}

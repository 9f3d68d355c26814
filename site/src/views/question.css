.question { display: grid; grid-template-columns: 13rem minmax(0, 1fr); gap: 1.25rem; align-items: center }
.words { display: grid; gap: 0.45rem }
h2 { font-size: 1.6rem; line-height: 1.15; overflow-wrap: anywhere }
.reason { line-height: 1.6 }

.stakes { display: grid; grid-template-columns: 1fr 1fr; gap: 0.4rem 1.5rem; padding: 0.75rem 0.9rem; border-radius: var(--radius); background: var(--muted) }
.stakes p { display: grid; gap: 0.2rem; align-content: start }
.stakes p small { font-weight: 600 }
.peels small { color: var(--peeled) }
.clean { text-align: end }
.clean small { color: var(--clean) }
.balance, .odds { grid-column: 1 / -1 }
.balance { height: 6px; border-radius: 3px; overflow: hidden; background: var(--clean) }
.balance span { display: block; height: 100%; min-width: 4px; background: var(--peeled); box-shadow: 3px 0 var(--muted); transition: width 0.5s }
.odds { color: var(--muted-foreground) }

@media (max-width: 34rem) {
  .question { grid-template-columns: 1fr; gap: 0.9rem }
  .words { order: -1 }
}

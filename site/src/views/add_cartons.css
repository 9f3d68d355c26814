.adding { width: 56rem; max-width: calc(100vw - 1.5rem) }
h2 { margin-bottom: 0.9rem }
.new-conditions { padding: 0.7rem 0.9rem; border-radius: var(--radius); background: var(--warning-soft) }

.caveat { padding: 0.7rem 0.9rem; border-radius: var(--radius); background: var(--warning-soft) }

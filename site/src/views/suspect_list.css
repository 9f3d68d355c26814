.suspects { list-style: none; margin: 0; padding: 0; display: grid; gap: 0.85rem }
li { display: grid; grid-template-columns: 1fr auto; gap: 0.25rem 1rem; align-items: baseline; margin: 0 }
li > :nth-child(n + 3) { grid-column: 1 / -1 }
small { color: var(--muted-foreground); line-height: 1.3 }
.inseparable { padding: 0.4rem 0.7rem; border-radius: 6px; font-size: 0.9rem; background: var(--warning-soft) }
.chance { font-variant-numeric: tabular-nums }
.meter { height: 5px; border-radius: 3px; background: var(--secondary) }
.meter span { display: block; height: 100%; min-width: 2px; border-radius: inherit; background: var(--foreground); transition: width 0.5s }
.others { display: flex; justify-content: space-between; gap: 1rem; color: var(--muted-foreground) }

h3 { padding-top: 0.9rem; border-top: 1px solid var(--border); font-size: 0.9rem; color: var(--muted-foreground) }
.cleared { list-style: none; margin: 0; padding: 0; display: grid; gap: 0.7rem; filter: grayscale(1) }
.cleared li { grid-template-columns: 1fr; gap: 0.1rem }

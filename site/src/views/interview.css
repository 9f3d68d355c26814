.interview { display: grid; grid-template-columns: minmax(0, 3fr) minmax(0, 2fr); gap: 1rem }
#question { outline: none }
.rule { color: var(--muted-foreground) }
.only-returns { padding: 0.7rem 0.9rem; border-radius: var(--radius); background: var(--warning-soft) }
.finish { justify-self: start; min-width: 14rem; min-height: 2.8rem; font-size: 1.05rem }

@media (max-width: 58rem) {
  .interview { grid-template-columns: minmax(0, 1fr) }
}

.workspace { max-width: 78rem; margin: 0 auto; padding: 1rem 1.25rem 3rem; display: grid; grid-template-columns: minmax(0, 1fr); gap: 1rem }
header { display: flex; align-items: center; gap: 0.75rem 1rem }
.logo { width: 3.8rem; flex: none; margin-top: 0.4rem; --canvas: #c4482b }
.title { flex: 1; min-width: 0 }
h1 { font-size: 1.6rem; line-height: 1.15; outline: none; overflow-wrap: anywhere }

.totals { display: flex; margin: 0 }
.totals div { padding: 0 1.25rem; border-inline-end: 1px solid var(--border); white-space: nowrap }
dt { font-size: 0.8rem; color: var(--muted-foreground) }
dd { margin: 0; color: var(--muted-foreground) }
dd b { font-size: 1.35rem; line-height: 1.2; color: var(--foreground); font-variant-numeric: tabular-nums }

@media (max-width: 52rem) {
  .workspace { padding-inline: 0.75rem }
  header { flex-wrap: wrap }
  .logo { display: none }
  h1 { font-size: 1.3rem }
  .totals { order: 1; width: 100% }
  .totals div { flex: 1; padding: 0; border: 0 }
}

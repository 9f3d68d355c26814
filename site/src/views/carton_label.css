.carton {
  padding: 1.5rem 0.9rem 1rem; border-radius: 4px; box-shadow: inset 0 -4px #0002; animation: arrive 0.45s ease-out;
  background: linear-gradient(var(--tape), var(--tape)) 50% 0 / 2.4rem 100% no-repeat, var(--kraft);
}

dl {
  display: grid; grid-template-columns: 1fr 1fr; gap: 0.3rem 0.6rem; margin: 0; padding: 0.6rem 0.7rem;
  font-family: var(--font-label); line-height: 1.2; background: var(--card); rotate: -1deg; box-shadow: 0 1px 2px #0004;
}
dt { font-size: 0.68rem; letter-spacing: 0.06em; text-transform: uppercase; color: var(--muted-foreground) }
dd { margin: 0; font-weight: 700; color: var(--factor); overflow-wrap: anywhere }
.id { grid-column: 1 / -1; padding-bottom: 0.3rem; border-bottom: 2px solid }
.date { grid-column: 1 / -1 }
.id dd { font-size: 1.7rem }

@keyframes arrive { from { translate: 2rem 0; opacity: 0 } }
@media (prefers-reduced-motion: reduce) { .carton { animation: none } }

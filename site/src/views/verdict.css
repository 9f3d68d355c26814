.verdict { display: flex; gap: 1.5rem; align-items: center; justify-content: space-between }
.words { display: grid; gap: 0.6rem; min-width: 0 }
h2 { font-size: clamp(1.5rem, 4vw, 2.2rem); line-height: 1.5 }

.stamp {
  flex: none; display: grid; justify-items: center; margin: 0.5rem; padding: 0.5rem 1.1rem; rotate: 6deg;
  font: 700 1rem / 1.1 var(--font-label); letter-spacing: 0.1em; text-transform: uppercase;
  color: var(--peeled); border: 5px double; border-radius: 8px; animation: stamp 0.35s ease-in;
}
.stamp b { font-size: 2.6rem; letter-spacing: 0 }
@keyframes stamp { from { scale: 1.6; opacity: 0 } }
@media (prefers-reduced-motion: reduce) { .stamp { animation: none } }

.contrast { display: grid; grid-template-columns: repeat(auto-fit, minmax(13rem, 1fr)); gap: 0.75rem; margin: 0 }
.contrast div { padding: 0.8rem 0.9rem; border-radius: var(--radius); background: var(--muted) }
dt { color: var(--muted-foreground) }
dd { margin: 0 }
.figure { font-size: 1.25rem; font-weight: 700 }
.returned { margin-top: 0.5rem; font-weight: 600 }
.dots { display: flex; flex-wrap: wrap; gap: 4px; margin-top: 0.5rem }
.dots i { width: 0.7rem; height: 0.7rem; border: 1.5px solid var(--clean); border-radius: 50%; print-color-adjust: exact }
.dots .peeled { border-color: var(--peeled); background: var(--peeled) }

.caveat { padding: 0.7rem 0.9rem; border-radius: var(--radius); background: var(--warning-soft) }
.reveal, .all-held { line-height: 1.6 }

@media (max-width: 34rem) {
  .verdict { gap: 0.5rem }
  .stamp { padding: 0.3rem 0.5rem; font-size: 0.75rem }
  .stamp b { font-size: 1.7rem }
}

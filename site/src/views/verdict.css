.verdict { display: flex; gap: 1.5rem; align-items: center; justify-content: space-between }
.words { display: grid; gap: 0.6rem; min-width: 0 }
h2 { font-size: clamp(1.5rem, 4vw, 2.2rem); line-height: 1.5 }

.stamp {
  flex: none; display: grid; justify-items: center; margin: 0.5rem; padding: 0.5rem 1.1rem; rotate: 6deg;
  font: 700 1rem / 1.1 var(--font-label); letter-spacing: 0.1em; text-transform: uppercase;
  color: var(--peeled); border: 5px double; border-radius: 8px; animation: stamp 0.35s ease-in;
}
.stamp b { font-size: 2.6rem; letter-spacing: 0 }
@keyframes stamp { from { scale: 1.6; opacity: 0 } }
@media (prefers-reduced-motion: reduce) { .stamp { animation: none } }

.reveal, .all-held { line-height: 1.6 }

@media (max-width: 34rem) {
  .verdict { gap: 0.5rem }
  .stamp { padding: 0.3rem 0.5rem; font-size: 0.75rem }
  .stamp b { font-size: 1.7rem }
}

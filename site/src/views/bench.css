form { display: grid; gap: 0.9rem; max-width: none }
fieldset { display: grid; gap: 0.6rem; margin: 0; padding: 0; border: 0; min-width: 0 }
legend { padding: 0; margin-bottom: 0.5rem; font-weight: 600 }

.pairs { display: grid; grid-template-columns: repeat(5, 1fr); gap: 0.5rem }
.pair {
  display: block; height: auto; padding: 12% 10% 4%; opacity: 1;
  border: 1.5px solid var(--border); border-radius: var(--radius); background: var(--muted);
}
.pair:hover { border-color: var(--input) }
.pair :global(svg) { width: 100%; height: auto; transition: rotate 0.2s }
.pair.flexing :global(svg) { rotate: -14deg }
.pair[aria-pressed="true"] { --canvas: #c4482b; border-color: var(--peeled); background: var(--destructive-soft) }
.none[aria-pressed="true"] { color: var(--clean); border-color: var(--clean); background: var(--success-soft) }

.options { display: flex; flex-wrap: wrap; gap: 0.5rem; align-items: center; justify-content: space-between }
.stepper { display: flex; align-items: center; gap: 0.25rem }
output { min-width: 3.8rem; text-align: center }
.submit { min-width: 14rem; min-height: 2.8rem; font-size: 1.05rem }

@media (max-width: 30rem) {
  .pairs { gap: 0.25rem }
  form > .options > :global(*) { flex: 1 1 100% }
}

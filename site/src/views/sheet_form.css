.sheet-form {
  display: grid; grid-template-columns: minmax(0, 2fr) minmax(0, 3fr); gap: 1rem 2rem; padding: 1.25rem;
  text-align: start; color: inherit; background: var(--card); border: 1.5px dashed var(--input); border-radius: 12px;
}
.sheet-form.dropping { background: var(--selected) }
.about, form { display: grid; grid-template-columns: minmax(0, 1fr); gap: 0.8rem; align-content: start; max-width: none }
textarea { field-sizing: fixed; width: 100%; height: 5.5rem; font: 0.85rem / 1.4 var(--font-label); white-space: pre }
.outcome { overflow-wrap: anywhere }
.outcome:empty { margin-top: -0.8rem }

@media (max-width: 44rem) {
  .sheet-form { grid-template-columns: minmax(0, 1fr) }
}

.own-sheet {
  display: grid; grid-template-columns: minmax(0, 2fr) minmax(0, 3fr); gap: 1rem 2rem; padding: 1.25rem;
  text-align: start; color: inherit; background: var(--card); border: 1.5px dashed var(--input); border-radius: 12px;
}
.own-sheet.dropping { background: var(--selected) }
.about, form { display: grid; grid-template-columns: minmax(0, 1fr); gap: 0.8rem; align-content: start; max-width: none }
textarea { field-sizing: fixed; width: 100%; height: 5.5rem; font: 0.85rem / 1.4 var(--font-label); white-space: pre }
.outcome { overflow-wrap: anywhere }
.outcome:empty { margin-top: -0.8rem }
.finish { display: flex; flex-wrap: wrap; gap: 0.5rem 1rem; align-items: center }
.finish label { flex: 1 1 12rem; display: flex; align-items: center; gap: 0.5rem }
.finish input { flex: 1; min-width: 0 }

@media (max-width: 44rem) {
  .own-sheet { grid-template-columns: minmax(0, 1fr) }
}

.report { display: grid; grid-template-columns: minmax(0, 3fr) minmax(0, 2fr); gap: 1rem }
.holds { grid-column: 1 / -1 }
header { display: flex; flex-wrap: wrap; justify-content: space-between; align-items: start; gap: 0.5rem 1rem }
.later { padding-top: 0.9rem; border-top: 1px solid var(--border) }
.twins { margin: 0; padding: 0; list-style: none; line-height: 1.6 }

@media (max-width: 58rem) {
  .report { grid-template-columns: minmax(0, 1fr) }
}

@media print {
  .report, .holds { display: block }
  .report .panel { margin-bottom: 1.5rem; padding: 0; border: 0 }
}

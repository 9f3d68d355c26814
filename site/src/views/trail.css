.trail { grid-column: 1 / -1 }
header { display: flex; flex-wrap: wrap; justify-content: space-between; align-items: start; gap: 0.5rem 1rem }
header label { display: flex; align-items: center; gap: 0.5rem; font-weight: 400; white-space: nowrap }

.chart { --row: 1.3rem; --tested-width: 0.9rem; display: grid; grid-template-columns: fit-content(9rem) minmax(0, 1fr) 7.5rem; gap: 0.6rem; font-size: 0.85rem }
.names, .chances, .column { display: grid; grid-template: 2rem repeat(var(--rows), var(--row)) / minmax(0, 1fr); align-items: center; align-content: start }
.names span { color: var(--factor); font-weight: 600; white-space: nowrap; overflow: hidden; text-overflow: ellipsis }
.chart small { color: var(--muted-foreground); line-height: 1.1 }
.chances span { position: relative; height: calc(var(--row) - 3px); background: var(--muted); border-radius: 2px }
.chances i { position: absolute; inset: 0 auto 0 0; border-radius: inherit; background: var(--factor); opacity: 0.35; transition: width 0.5s }
.chances em { position: absolute; inset: 0 auto 0 0.3rem; font-size: 0.75rem; line-height: 1.5 }
.chances b { position: absolute; inset: 0 0.3rem 0 auto; display: grid; place-items: center end; line-height: 1; font-weight: 500; font-variant-numeric: tabular-nums }

.plot { display: flex; overflow-x: auto }
.column {
  flex: 1 1 0; width: auto; min-width: 2px; overflow: hidden; height: auto; gap: 0; padding: 0; border: 0; border-radius: 0; justify-items: stretch;
  background: repeating-linear-gradient(var(--border) 0 1px, transparent 0 var(--row)) 0 calc(2rem + var(--row) / 2) / 100% 100% no-repeat;
}
/* Where there isn't room for every carton, the untested ones give way, to keep the evidence in view. */
.column:not([data-outcome="untested"]), .column.asked { min-width: var(--tested-width) }
.column:hover { background-color: var(--accent) }
.column i { height: 0.6rem; background: color-mix(in srgb, var(--factor) 42%, var(--card)) }
.column[data-outcome="failed"] { background-color: color-mix(in srgb, var(--peeled) 18%, transparent) }
.column[data-outcome="clean"] { background-color: color-mix(in srgb, var(--clean) 16%, transparent) }
.column[data-outcome="failed"] i { background: var(--peeled) }
.column[data-outcome="clean"] i { background: var(--clean) }
.column.asked i { background: var(--foreground) }
.column.asked, .box.asked { outline: 2px solid var(--foreground); outline-offset: -2px; border-radius: 3px }

.by-date { --day-mark: 1.6rem }
.by-date :is(.names, .chances), .day { padding-top: var(--day-mark) }
.day { position: relative; display: flex; flex: 1 0 1.4rem; border-left: 1px solid var(--muted-foreground) }
/* A day is at least as wide as its columns have to be, and as its mark is on two lines. */
.day .column { width: 0 }
.day time {
  position: absolute; inset: 0 0 auto; container-type: inline-size; padding-left: 2px;
  font-size: 0.7rem; line-height: 1.1; color: var(--muted-foreground); font-variant-numeric: tabular-nums;
}
@container (width < 4.2rem) { .year { display: none } }

.box {
  display: grid; place-items: center; justify-self: center; width: min(82%, 1.1rem); height: 1.1rem; font-size: 0.75rem; font-weight: 700; line-height: 1;
  border: 1px dashed var(--input); border-radius: 2px; transition: background-color 0.6s;
}
.box.held { border: 0; color: var(--kraft-ink); background: var(--kraft) }
[data-outcome="failed"] .box.held { color: var(--card); background: var(--peeled) }
[data-outcome="failed"] .box::before { content: "✕" }
[data-outcome="trace"] .box::before { content: ""; width: min(70%, 0.35rem); aspect-ratio: 1; border-radius: 50%; background: var(--kraft-ink) }
[data-outcome="returned"] .box::before { content: "R" }
[data-outcome="clean"] .box:not(.held) { color: var(--clean) }
[data-outcome="clean"] .box::before { content: "✓" }

.legend { display: flex; flex-wrap: wrap; gap: 0.3rem 1.2rem; margin: 0; padding: 0; list-style: none; font-size: 0.85rem; color: var(--muted-foreground) }
.legend li { display: flex; align-items: center; gap: 0.4rem; margin: 0 }
.legend .meaning { display: block; flex-basis: 100% }
.legend .box { width: 1.1rem }

@media (max-width: 40rem) {
  .chart { --tested-width: 0.5rem; grid-template-columns: fit-content(6rem) minmax(0, 1fr) 3rem; gap: 0.35rem; font-size: 0.75rem }
  .chart:has(em) { grid-template-columns: fit-content(6rem) minmax(0, 1fr) 5rem }
  .chances em { font-size: 0.65rem; line-height: 1.7 }
  .chart small, .chart .box { font-size: 0.6rem }
}

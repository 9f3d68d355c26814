@import "stet/look";

@palette { color: #b8431f; gray: warm; buttons: ink }

:root {
  --font-size: 15px;
  --font-heading: "Iowan Old Style", Charter, Georgia, "Liberation Serif", serif;
  --font-label: ui-monospace, "SF Mono", Menlo, Consolas, "Liberation Mono", monospace;
  --radius: 8px;

  --paper: light-dark(#f7f2e8, #191613);
  --outline: light-dark(#2b2119, #0c0a08);
  --kraft: light-dark(#dcb780, #9b7847);
  --kraft-ink: light-dark(#33230f, #120c04);
  --tape: #ffffff55;
  --peeled: light-dark(#c2311c, #ff8570);
  --clean: light-dark(#27753f, #6fcf8b);
}

html, body { background: var(--paper) }
h1, h2, h3, p { margin: 0 }
h1, h2 { font-family: var(--font-heading); font-weight: 700; letter-spacing: -0.01em }
h2 { font-size: 1.3rem }

/* Each factor keeps its color wherever it appears. */
[data-factor="glue"] { --factor: light-dark(#8f5a00, #f0b84d) }
[data-factor="press"] { --factor: light-dark(#1f5fae, #84b8f7) }
[data-factor="mold"] { --factor: light-dark(#0a6f72, #5fd0cf) }
[data-factor="shift"] { --factor: light-dark(#7a3fb0, #c9a2f2) }

.eyebrow {
  font: 600 0.75rem var(--font-label); letter-spacing: 0.08em; text-transform: uppercase;
  color: var(--primary-text);
}

.panel {
  display: grid; grid-template-columns: minmax(0, 1fr); gap: 0.9rem; align-content: start; padding: 1.25rem;
  background: var(--card); border: 1px solid var(--border); border-radius: 12px;
}

.panel tr { --row-background: var(--card) }
.carton-id { min-width: 6rem; font-family: var(--font-label); font-weight: 700; overflow-wrap: anywhere }

@media screen {
  .cartons { max-height: 75vh }

  /* The ids stay in view as the hold list scrolls sideways, so they have to leave room for the rest. */
  .cartons th:first-child { width: min(var(--width), 45vw); min-width: 0 }
}

@media print {
  html, body { background: none }

  /* Every column of the hold list has to fit on the paper. */
  .cartons table { width: 100% !important; min-width: 0 !important; table-layout: auto !important; font-size: 0.8rem }
  .cartons :is(col, th, td) { width: auto !important; min-width: 0 !important; height: auto; padding-block: 0.2rem }
  .cartons th:first-child { width: min(var(--width) * 0.8, 40vw) !important }
  .cartons :is(th, td.date) { white-space: nowrap !important }
  .screen-only { display: none !important }
}

.contrast { display: grid; grid-template-columns: repeat(auto-fit, minmax(13rem, 1fr)); gap: 0.75rem; margin: 0 }
.contrast div { padding: 0.8rem 0.9rem; border-radius: var(--radius); background: var(--muted) }
dt { color: var(--muted-foreground) }
dd { margin: 0 }
.figure { font-size: 1.25rem; font-weight: 700 }
.returned { margin-top: 0.5rem; font-weight: 600 }
.dots { display: flex; flex-wrap: wrap; gap: 4px; margin-top: 0.5rem }
.dots i { width: 0.7rem; height: 0.7rem; border: 1.5px solid var(--clean); border-radius: 50%; print-color-adjust: exact }
.dots .peeled { border-color: var(--peeled); background: var(--peeled) }

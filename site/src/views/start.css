.start { max-width: 68rem; margin: 0 auto; padding: clamp(1.5rem, 6vh, 4rem) 1.25rem 3rem; display: grid; gap: 2.25rem }
header { display: grid; grid-template-columns: 3fr 2fr; gap: 2.5rem; align-items: center }
h1 { font-size: clamp(2.4rem, 6vw, 4.2rem); line-height: 1.02; margin: 0.4rem 0 1rem }
.lead { font-size: 1.2rem; line-height: 1.5; color: var(--muted-foreground); max-width: 36rem }
.hero { width: 100%; rotate: -9deg; --canvas: #c4482b }
section { display: grid; gap: 0.9rem }

.resume {
  display: flex; gap: 1rem; align-items: center; justify-content: space-between;
  padding: 0.8rem 1rem; border: 1px solid var(--border); border-radius: var(--radius); background: var(--card);
}

/* Each case is drawn as a taped carton. */
.cases { display: grid; grid-template-columns: repeat(auto-fit, minmax(12rem, 1fr)); gap: 1rem }
.case {
  display: grid; gap: 0.4rem; align-content: start; justify-items: start; padding: 1.2rem;
  text-align: start; white-space: normal; color: var(--kraft-ink); border-radius: 4px;
  background: linear-gradient(var(--tape), var(--tape)) 80% 0 / 2.2rem 2.6rem no-repeat, var(--kraft);
  box-shadow: inset 0 -4px #0002; transition: translate 0.15s, box-shadow 0.15s;
}
.case:hover { translate: 0 -3px; box-shadow: inset 0 -4px #0002, 0 8px 16px #0002 }
.case :global(svg) { width: 1.8rem; height: 1.8rem; margin-bottom: 0.7rem }
.case strong { font: 700 1.2rem var(--font-heading) }

@media (max-width: 44rem) {
  header { grid-template-columns: 1fr; gap: 0.5rem }
  .hero { order: -1; width: 10rem }
}

.notebook { grid-column: 1 / -1 }
.samples { display: grid; grid-template-columns: repeat(auto-fill, minmax(9.5rem, 1fr)); gap: 0.5rem; margin: 0; padding: 0; list-style: none; outline: none }
li {
  display: flex; justify-content: space-between; align-items: center; margin: 0; padding: 0.35rem 0.2rem 0.35rem 0.7rem;
  color: var(--clean); background: var(--success-soft); border-radius: 6px;
}
li.failed { color: var(--peeled); background: var(--destructive-soft) }
li span { display: grid; line-height: 1.25 }
li b { font-family: var(--font-label); color: var(--foreground); overflow-wrap: anywhere }
li small { color: inherit }

.skipped, .severity { display: flex; flex-wrap: wrap; align-items: center; gap: 0.4rem 0.6rem }
.skipped button { height: auto; max-width: 100%; padding-block: 0.2rem; white-space: normal; overflow-wrap: anywhere }
.severity { padding-top: 0.9rem; border-top: 1px solid var(--border); font-weight: 400 }
.severity select { width: auto }

.latest { grid-column: 1 / -1; display: flex; align-items: center; gap: 0.75rem; padding: 0 0.25rem; overflow-wrap: anywhere }
.picture { width: 2.6rem; flex: none; margin-top: 0.3rem }
.failed { --canvas: #c4482b }
.in-common { padding-bottom: 0.9rem; border-bottom: 1px solid var(--border); line-height: 1.6 }

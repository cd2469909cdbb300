.tools { display: flex; align-items: center; margin-top: 0.5rem }
.tally { flex: 1; font-weight: 600 }
.sample { margin-top: 0.4rem; padding: 0.5rem 0.75rem; border-radius: var(--radius); background: var(--selected) }
.unseated { margin-top: 0.4rem }

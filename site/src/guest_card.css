section { display: grid; grid-template-columns: minmax(0, 1fr); gap: 0.9rem; padding-top: 0.75rem; border-top: 1px solid var(--border); outline: none }
section > button { justify-self: start }
.back { margin: 0 0 -0.5rem -0.5rem }

header { display: flex; align-items: center; justify-content: space-between; gap: 0.5rem }
h2 { font-size: 1.8rem; font-weight: 400; overflow-wrap: anywhere }
.standing { margin-top: -0.7rem; color: var(--muted-foreground) }

.labeled { display: grid; gap: 0.4rem }
label, h3 { font: inherit; font-weight: 600 }
.entry { display: flex; gap: 0.5rem }
.entry input { flex: 1; min-width: 0 }
small { overflow-wrap: anywhere }

.ties { display: grid; gap: 0.3rem; margin: 0; padding: 0 }
.ties li { display: flex; align-items: center; justify-content: space-between; gap: 0.5rem; margin: 0; overflow-wrap: anywhere }
.ties button { flex: none }

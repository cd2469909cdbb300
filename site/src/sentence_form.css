form { display: grid; gap: 0.4rem; max-width: none }
label { font-weight: 600 }
.entry { display: flex; align-items: start; gap: 0.5rem }
textarea { flex: 1; min-width: 0; min-height: 2.5rem; max-height: 10rem; padding-block: 0.55rem; resize: none }
button { min-height: 2.5rem }
p { max-height: 12rem; overflow-y: auto; font-size: 0.8rem; color: var(--muted-foreground) }
p.refused { color: var(--destructive) }

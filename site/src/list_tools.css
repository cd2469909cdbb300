.tools { display: flex; align-items: center; margin-top: 0.5rem }
.tally { flex: 1; font-weight: 600 }
.sample { margin-top: 0.4rem; padding: 0.5rem 0.75rem; border-radius: var(--radius); background: var(--selected) }
form { max-width: none; --code-min-height: 10rem; --code-max-height: 50dvh }
.editor { width: min(44rem, 100vw - 2rem); max-width: none; margin: auto }
.editor h2 { font-size: 1.5rem; font-weight: 400 }

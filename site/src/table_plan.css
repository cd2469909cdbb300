.plan { display: flex; flex-direction: column; height: 100% }

.totals { display: flex; flex-wrap: wrap; justify-content: center; gap: 0 1.75rem; padding: 0.5rem 1rem; color: var(--dusk) }
.totals strong { font: 1.25rem var(--font-heading); color: var(--starlight) }
.has-stranded, .has-stranded strong { color: var(--worry) }

.room { position: relative; display: grid; align-content: start; gap: 0.4rem; min-height: 0; padding: 0 1rem 1rem; overflow-y: auto }

.room :global(.aimed-at) { outline: 2px solid var(--starlight); outline-offset: -2px }

.hint { font-size: 0.8rem; text-align: center; color: var(--dusk) }

.table-cards { display: grid; grid-template-columns: repeat(auto-fill, minmax(min(10.25rem, 100%), 1fr)); gap: 0.5rem; outline: none }

.waiting { display: grid; gap: 0.3rem; padding: 0.5rem 0.75rem; border: 1px dashed rgb(255 255 255 / 0.25); border-radius: var(--radius) }
.waiting h2 { font-size: 1.1rem; font-style: italic; font-weight: 400 }
.waiting small { font: 0.85rem var(--font-sans); color: var(--dusk) }

/* A long queue scrolls, so that the tables stay in sight. */
.queue { max-height: 10.4rem; overflow-y: auto }
.queue ul { display: flex; flex-wrap: wrap; gap: 0.25rem; margin: 0; padding: 0 }
.obstacles p { margin-bottom: 0.3rem; color: var(--worry) }

@media (max-width: 900px) {
  .room { max-height: 75dvh; padding-inline: 0.5rem }
}

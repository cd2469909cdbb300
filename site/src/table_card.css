.table-card {
  display: flex;
  flex-direction: column;
  gap: 0.4rem;
  min-width: 0;
  min-height: 7rem;
  padding: 0.4rem 0.5rem 0.5rem;
  border: 1px solid rgb(255 255 255 / 0.12);
  border-radius: var(--radius);
  background: rgb(255 255 255 / 0.04);
}

header { display: grid; grid-template-columns: auto auto; align-items: center; justify-content: space-between; justify-items: end; gap: 0.1rem 0.25rem }
h2 { justify-self: start; font-size: 1.15rem; font-style: italic; font-weight: 400 }
ul { display: grid; grid-template-columns: minmax(0, 1fr); gap: 2px; margin: 0; padding: 0 }

.free, .introducer { font-size: 0.85rem; color: var(--dusk) }
.introducer { margin-top: auto }
.introducer strong { color: var(--starlight) }

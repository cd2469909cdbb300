section { display: grid; gap: 0.3rem; padding-top: 1rem; border-top: 1px solid var(--border) }
h2 { display: flex; align-items: center; gap: 0.55rem; font-size: 1.25rem; font-weight: 400 }
p, small { font-size: 0.8rem; color: var(--muted-foreground) }
ul { margin: 0; padding: 0; list-style: none }

.mark { width: 0.9rem; height: 0.9rem; border: 1.5px solid var(--foreground); border-radius: 50% }
.mark.gold { border-color: #c98f14; background: var(--gold); box-shadow: 0 0 8px 2px var(--gold) }
.mark.pip { display: inline-block; width: 0.5rem; height: 0.5rem; margin-right: 0.4rem; border: 0; background: #d9a021 }

details { margin: 0; padding: 0; border: 0 }
summary { padding-block: 0.3rem; font-size: 0.875rem; font-weight: 400 }

.key-guest {
  display: grid;
  grid-template-columns: minmax(0, 1fr) auto;
  align-items: center;
  gap: 0.5rem;
  margin: 0.35rem 0 0;
  overflow-wrap: anywhere;
}

.who { display: flex; flex-wrap: wrap; align-items: center; gap: 0.1rem 0.5rem }

.circle { display: grid; gap: 0.3rem; margin-top: 0.5rem }
h3 { font: italic 1.05rem var(--font-heading); overflow-wrap: anywhere }

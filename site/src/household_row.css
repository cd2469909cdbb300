.household { display: flex; align-items: center; max-width: 100%; margin: 0; border-radius: 0.5rem; background: rgb(255 255 255 / 0.09) }
.household { user-select: none; -webkit-touch-callout: none }
.held { opacity: 0.4 }
.stranded { box-shadow: inset 0 0 0 1px var(--worry) }

.members { display: flex; flex: 1; flex-wrap: wrap; align-items: center; min-width: 0 }
.members small { padding: 0 0.4rem; font-size: 0.8rem; color: var(--worry) }

.member { position: relative; padding: 0.2rem 0.4rem 0.2rem 1.4rem; border-radius: 0.5rem; overflow-wrap: anywhere; cursor: pointer }

/* The dot has the color of the guest's circle. In a chain, it has their place in that instead. */
.member::before {
  content: "";
  position: absolute;
  inset: 50% auto auto 0.75rem;
  translate: -50% -50%;
  width: 0.6rem;
  height: 0.6rem;
  border-radius: 50%;
  background: oklch(78% 0.14 var(--hue));
}

.lit { color: var(--night); background: var(--gold); box-shadow: 0 0 8px rgb(255 212 121 / 0.6) }

.lit[data-step]::before {
  content: attr(data-step) / "";
  width: 1rem;
  height: 1rem;
  font-size: 0.7rem;
  font-weight: 700;
  line-height: 1rem;
  text-align: center;
  color: var(--gold);
  background: var(--night);
}

.handle { flex: none; width: 1.6rem; min-height: 1.6rem; height: 1.6rem; color: var(--dusk) }
.handle :global(svg) { width: 0.85rem; height: 0.85rem }
.pinned .handle { color: var(--starlight) }
.pinned .handle :global(svg) { fill: currentColor }

@media (pointer: coarse) {
  .handle { width: 2.1rem; height: 2.1rem }
}

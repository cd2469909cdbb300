.ask {
  display: flex;
  flex-wrap: wrap;
  align-items: center;
  justify-content: center;
  gap: 0.4rem;
  font: clamp(1rem, 4vw, 1.2rem) var(--font-heading);
}

.ask select { width: clamp(7.75rem, 14vw, 9rem); font: 0.9rem var(--font-sans); background-color: #2b2140 }
.ask button { font-family: var(--font-sans) }

.chain { display: flex; flex-wrap: wrap; justify-content: center; gap: 0.3rem 0; margin: 0; padding: 0; list-style: none }
.chain li { margin: 0 }
.chain li + li::before { content: "→" / ""; margin: 0 0.35rem; color: var(--gold) }

.verdict { color: var(--dusk) }

/* The pickers get a line of their own, so that they have room for a name. */
@media (max-width: 480px) {
  .lead { flex-basis: 100% }
}

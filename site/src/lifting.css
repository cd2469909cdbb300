.drifting {
  grid-column: 1 / -1;
  display: grid;
  gap: 0.4rem;
  padding: 0.75rem;
  border: 1px dashed var(--input);
  border-radius: var(--radius);
  background: var(--card);
}

.drifting p { font-size: 0.8rem; color: var(--muted-foreground) }
button { flex: none }

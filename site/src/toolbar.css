.toolbar {
  display: flex;
  flex-wrap: wrap;
  align-items: center;
  justify-content: space-between;
  gap: 0.5rem 1rem;
  padding: 1rem 1rem 0.25rem;
}

@media (max-width: 639px) {
  .toolbar { justify-content: center; column-gap: 0.4rem; padding-inline: 0.25rem }
  .toolbar :global(.slider) { order: 1 }
}

/* It's above the pointer, where a finger doesn't hide it. */
.carried {
  position: fixed;
  z-index: 1;
  translate: -50% calc(-100% - 0.75rem);
  max-width: 14rem;
  padding: 0.3rem 0.7rem;
  border-radius: 0.5rem;
  color: var(--night);
  background: var(--starlight);
  box-shadow: 0 4px 14px rgb(0 0 0 / 0.5);
  pointer-events: none;
}

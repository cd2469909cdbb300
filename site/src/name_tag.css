.name-tag {
  display: inline-block;
  min-height: 0;
  max-width: 100%;
  padding: 0.15rem 0.6rem;
  border: 0;
  border-radius: 1rem;
  box-shadow: none;
  font-weight: 500;
  line-height: 1.5;
  white-space: normal;
  overflow-wrap: anywhere;
  color: oklch(35% 0.09 var(--hue));
  background: oklch(91% 0.05 var(--hue));
}

.name-tag:hover { box-shadow: 0 0 0 1.5px oklch(70% 0.12 var(--hue)) }
:global(.dark) .name-tag { color: oklch(92% 0.06 var(--hue)); background: oklch(37% 0.07 var(--hue)) }

.name-tags { display: flex; flex-wrap: wrap; gap: 0.3rem }

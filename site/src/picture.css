.picture { display: block; width: 100%; height: 100%; user-select: none }

.circle-disc {
  fill: oklch(70% 0.14 var(--hue) / 0.11);
  stroke: oklch(78% 0.12 var(--hue) / 0.35);
}

.picture :global(.circle-title) { font-family: var(--font-heading); font-style: italic; fill: oklch(82% 0.1 var(--hue)) }

.loners { font: italic 16px var(--font-heading); text-anchor: middle; fill: var(--dusk) }

.adrift { fill-opacity: 0.4; stroke: oklch(82% 0.12 var(--hue)); stroke-width: 1.5; stroke-dasharray: 6 7 }

@media (prefers-reduced-motion: no-preference) {
  .backdrops { animation: fade-in 0.7s 0.2s backwards }
}

@keyframes fade-in { from { opacity: 0 } }

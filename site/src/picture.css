.picture { display: block; width: 100%; height: 100%; user-select: none }

.round-table {
  fill: oklch(70% 0.14 var(--hue) / 0.11);
  stroke: oklch(78% 0.12 var(--hue) / 0.35);
}

.circle-title { font-family: var(--font-heading); font-style: italic; fill: oklch(82% 0.1 var(--hue)) }

.friendship { fill: none; stroke: oklch(78% 0.12 var(--hue) / 0.42); stroke-width: 1.2 }
.friendship.crossing { stroke: rgb(240 232 255 / 0.55) }

.dot { fill: oklch(78% 0.14 var(--hue)); transition: fill 0.5s }
.rim { fill: none; stroke-width: 1.5 }
.bridge .rim { stroke: var(--starlight) }
.indispensable .rim { stroke: var(--gold); stroke-width: 3 }
.halo { fill: var(--gold); opacity: 0.6; filter: blur(7px) }

.guest text {
  font-size: 14px;
  dominant-baseline: central;
  fill: var(--starlight);
  stroke: var(--night);
  stroke-opacity: 0.7;
  stroke-width: 3;
  stroke-linejoin: round;
  paint-order: stroke;
}

.guest.indispensable text { fill: var(--gold); font-weight: 700 }

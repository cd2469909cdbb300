.guest { cursor: pointer; transition: opacity 0.3s }
.guest.faded { opacity: 0.5 }

.reach { fill: transparent }
.halo { pointer-events: none }
.dot { fill: oklch(78% 0.14 var(--hue)); transition: fill 0.5s }
.lit .dot { stroke: white; stroke-width: 3 }
.lifted .dot { fill: var(--night); stroke: var(--starlight); stroke-width: 1.5; stroke-dasharray: 3 3 }
.adrift text { font-style: italic }

.rim { fill: none; stroke-width: 1.5 }
.bridge .rim { stroke: var(--starlight) }
.glowing .rim { stroke: var(--gold); stroke-width: 3 }
.pip { fill: var(--gold); stroke: var(--night); stroke-width: 1.2 }

text {
  font-size: 14px;
  dominant-baseline: central;
  fill: var(--starlight);
  stroke: var(--night);
  stroke-opacity: 0.75;
  stroke-width: 3;
  stroke-linejoin: round;
  paint-order: stroke;
}

.lit text { font-weight: 700; stroke-opacity: 1; stroke-width: 4 }
.glowing text { fill: var(--gold); font-weight: 700 }

path { fill: none }
.arc { stroke: oklch(70% 0.14 var(--hue) / 0.22); stroke-linecap: round }
.arc.adrift { stroke-opacity: 0.35 }

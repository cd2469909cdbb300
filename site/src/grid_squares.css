text { dominant-baseline: central }

.block { fill: oklch(70% 0.14 var(--hue) / 0.18) }
.block.adrift { fill-opacity: 0.4; stroke: oklch(82% 0.12 var(--hue)); stroke-width: 1.5; stroke-dasharray: 4 4 }

.square { fill: oklch(74% 0.13 var(--hue)) }
.square.crossing { fill: var(--starlight) }
.square.severed { opacity: 0.2 }

.beam { fill: rgb(255 255 255 / 0.09) }
.surface { fill: rgb(255 255 255 / 0.035); cursor: crosshair }

.heading, .own { fill: var(--dusk) }
.heading.lit { fill: var(--starlight); font-weight: 700 }
.own.lit { fill: var(--gold) }

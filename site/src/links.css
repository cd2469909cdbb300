path { fill: none; pointer-events: none }

.links { transition: opacity 0.3s }
.links.faded { opacity: 0.45 }

.friendship { stroke: oklch(78% 0.12 var(--hue) / 0.42) }
.friendship.crossing { stroke: rgb(240 232 255 / 0.5) }
.friendship.lit { stroke: var(--starlight); stroke-width: 2 }
.friendship.severed { stroke: rgb(240 232 255 / 0.5); stroke-dasharray: 2 5 }

.snip { stroke: white; stroke-width: 4; stroke-dasharray: 9 5; filter: drop-shadow(0 0 6px #ff5c7a) }

.lit-chain { filter: drop-shadow(0 0 5px var(--gold)) }
.step { stroke: var(--gold); stroke-width: 3.2; stroke-linejoin: round; stroke-dasharray: 1 }

@media (prefers-reduced-motion: no-preference) {
  .step { animation: light-up 70ms linear backwards }
}

@keyframes light-up { from { stroke-dashoffset: 1 } }

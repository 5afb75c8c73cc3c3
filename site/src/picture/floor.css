.round-title { fill: var(--ink); font-size: 19px; font-weight: 700; text-anchor: start }
.scale-hint { fill: var(--faded-ink); font-size: 14px; text-anchor: end }
.scale-hint.low { text-anchor: start }
.round-title, .scale-hint { stroke: var(--sawdust); stroke-width: 5; stroke-linejoin: round; paint-order: stroke }
.round-title { stroke-width: 9 }

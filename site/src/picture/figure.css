.figure { stroke: var(--ink); stroke-width: 1; stroke-linecap: round; stroke-linejoin: round }
.coat { color: var(--role) }

/* A faded figure is mixed with the floor's color. If it were see-through, its neighbors would stain it. */
.coat, .tinted { fill: currentColor }
.faded:not(:hover) { stroke: #8d7a60 }
.faded:not(:hover) :is(.coat, .tinted) { fill: color-mix(in srgb, currentColor 50%, var(--sawdust)) }

.halo { fill: var(--role); stroke: none }
.on-stage .halo { display: none }
.legs { fill: none; stroke-width: 2.6 }
.arms { stroke: var(--role); stroke-width: 4 }
.eyes { stroke-width: 2.6 }
.mouth { fill: none; stroke-width: 1.3 }
.ailing .mouth { fill: #5c1518 }
.glad .mouth { fill: white; stroke-width: 1 }
.outline { fill: color-mix(in srgb, var(--role) 30%, white); stroke: var(--role); stroke-width: 2; stroke-dasharray: 4 2.5 }

.hic {
  fill: var(--red);
  stroke: white;
  stroke-width: 4;
  stroke-linejoin: round;
  paint-order: stroke;
  font-size: 13px;
  font-weight: 700;
  opacity: 0;
  pointer-events: none;
}

@media (prefers-reduced-motion: no-preference) {
  .placed { transition: transform 0.8s cubic-bezier(0.45, 0, 0.25, 1) }
  .hic { animation: hic 12.4s infinite }
  .ailing { animation: hop 3.1s infinite }
}

@keyframes hic {
  0% { opacity: 0; transform: translateY(8px) }
  1%, 5% { opacity: 1; transform: none }
  7% { opacity: 0; transform: translateY(-4px) }
}

@keyframes hop {
  0%, 9% { transform: none }
  3% { transform: translateY(-5px) scale(0.96, 1.05) }
}

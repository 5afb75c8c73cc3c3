.figure { stroke: var(--ink); stroke-width: 1; stroke-linecap: round; stroke-linejoin: round }
.coat { fill: var(--role) }
.legs { fill: none; stroke-width: 2.6 }
.arms { stroke: var(--role); stroke-width: 4 }
.eyes { stroke-width: 2.6 }
.mouth { fill: none; stroke-width: 1.3 }
.ailing .mouth { fill: #5c1518 }
.glad .mouth { fill: white; stroke-width: 1 }

@media (prefers-reduced-motion: no-preference) {
  .placed { transition: transform 0.8s cubic-bezier(0.45, 0, 0.25, 1) }
  .ailing { animation: hop 3.1s infinite }
}

@keyframes hop {
  0%, 9% { transform: none }
  3% { transform: translateY(-5px) scale(0.96, 1.05) }
}

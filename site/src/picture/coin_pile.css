.coin { fill: var(--gold); stroke: #8a5d12; stroke-width: 2.5 }
.coin.ahead { fill: #eb9c8f; stroke: var(--red) }
.coin.behind { fill: #9cc7de; stroke: var(--blue) }
.coin.marked { stroke: var(--ink); stroke-width: 5.5 }
.coin.own { fill: var(--ink); stroke: var(--ink) }
.side { fill: var(--ink); font-size: 17px }
.flag path { stroke: var(--role, var(--ink)); stroke-width: 2.5; stroke-dasharray: 7 4 }
.flag text { fill: var(--role, var(--ink)); font-size: 17px; font-weight: 700; text-anchor: end }

@media (prefers-reduced-motion: no-preference) {
  .coin { animation: fall 0.45s ease-in backwards }
}

@keyframes fall { from { opacity: 0; transform: translateY(-220px) } }

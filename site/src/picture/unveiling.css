.unveiling path { stroke: var(--ink); stroke-width: 3; stroke-linecap: round; stroke-linejoin: round }
.holds-real { --brew: #62b36f; --lettering: var(--green) }
.holds-water { --brew: #9fd3ec; --lettering: var(--blue) }

.glass { fill: #fffdf6 }
.unveiling .liquid { fill: var(--brew); stroke: none }
.cork { fill: #c9975a; transform: translate(52px, 14px) rotate(65deg); transform-box: fill-box; transform-origin: center }
.label { fill: var(--paper); stroke: var(--gold); stroke-width: 5 }
.what { fill: var(--lettering); font-size: 40px; font-weight: 700 }
.small-print { fill: var(--ink); font-size: 18px }
.star { fill: var(--gold); scale: 1.4 }
.goldfish { fill: #f08022 }

/* Without motion, the wrapper is already off. */
.wrapper > * { fill: #5b2d73; opacity: 0 }
.wrapper text { fill: var(--gold); font-size: 130px; font-weight: 700 }

.finding .title { fill: var(--faded-ink); font-size: 21px }
.finding .figure { fill: var(--ink); font-size: 34px; font-weight: 700 }

@media (prefers-reduced-motion: no-preference) {
  .bottle { animation: rattle 0.15s 6 }
  .cork { animation: pop 0.7s 0.9s ease-out backwards }
  .wrapper .left { --way: -1 }
  .wrapper path { animation: tear 0.6s 0.9s ease-in backwards }
  .wrapper text { animation: vanish 0.1s 0.9s backwards }
  .star { animation: burst 0.7s 1.1s ease-out backwards }
  .goldfish { animation: swim 4s ease-in-out infinite }
  .finding { animation: appear 0.4s backwards }
}

@keyframes rattle { 25% { transform: rotate(-4deg) } 75% { transform: rotate(4deg) } }
@keyframes vanish { from { opacity: 1 } }
@keyframes burst { from { opacity: 0; transform: translateY(130px) scale(0.2) } }

@keyframes pop {
  from { transform: none }
  50% { transform: translate(20px, -110px) rotate(200deg) }
}

@keyframes tear {
  0%, 60% { opacity: 1 }
  to { transform: translate(calc(var(--way, 1) * 150px), 60px) rotate(calc(var(--way, 1) * 35deg)) }
}

@keyframes swim {
  0%, to { transform: translateX(-42px) }
  45% { transform: translateX(42px) }
  50% { transform: translateX(42px) scaleX(-1) }
  95% { transform: translateX(-42px) scaleX(-1) }
}

.boards { fill: #c9975a }
.planks { stroke: #a3733f }
.apron { fill: #5a2c1b }
.footlights { stroke: #ffe08a; stroke-width: 8; stroke-linecap: round; stroke-dasharray: 0 40 }
.curtain { fill: #a11f27; stroke: var(--gold); stroke-width: 2 }
.folds { fill: none; stroke: #77141b; stroke-width: 3; stroke-linecap: round }
.rope { fill: none; stroke: var(--gold); stroke-width: 6; stroke-linecap: round }

.doctor { stroke: var(--ink); stroke-width: 1.2; stroke-linecap: round; stroke-linejoin: round }
.doctor { transform: translate(104px, 204px) }
.doctor.leaving { transform: translate(-42px, 196px) rotate(38deg) }
.hook { fill: none; stroke: #e2b06a; stroke-width: 4.5 }
.limbs { fill: none; stroke-width: 7 }
.sleeves { fill: none; stroke: #5b2d73; stroke-width: 9 }
.dots { stroke-width: 3.4 }

@media (prefers-reduced-motion: no-preference) {
  .doctor { transition: transform 0.6s }
  .doctor.leaving { transition: transform 2s 1.5s ease-in-out }
}

.sign rect { fill: var(--paper); stroke: var(--gold); stroke-width: 3 }
.strings { stroke: var(--gold); stroke-width: 1.5 }
.sign text { fill: var(--role, var(--red)); font-weight: 700 }

.envelope :is(rect, path) { fill: #fffaf0; stroke: var(--faded-ink); stroke-width: 1.5 }
.envelope circle { fill: var(--red); stroke: #77141b; stroke-width: 4; stroke-dasharray: 3 2 }
.envelope text { fill: var(--ink) }

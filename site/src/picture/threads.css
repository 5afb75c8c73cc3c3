.thread { stroke: var(--role); stroke-width: 2; stroke-linecap: round; opacity: 0.7 }
.thread:is(.role-onlooker, .role-tied) { stroke: var(--faded-ink); stroke-width: 1; opacity: 0.2 }
.threads .thread.spotlit { stroke: var(--ink); stroke-width: 4; opacity: 1 }

.rope-edge { stroke: white; stroke-width: 11; stroke-linecap: round }
.rope { stroke: var(--role); stroke-width: 7; stroke-linecap: round }
rect { fill: var(--role); stroke: white; stroke-width: 1.5 }
text { fill: white; font-size: 14px; font-weight: 700 }

@media (prefers-reduced-motion: no-preference) {
  .thread { stroke-dasharray: 1 2; animation: unwind 0.9s 0.5s ease-in-out backwards }
  .average { animation: appear 0.5s 1.2s backwards }
}

@keyframes unwind { from { stroke-dashoffset: 1.05 } }

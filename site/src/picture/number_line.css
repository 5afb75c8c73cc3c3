path { stroke: var(--faded-ink); stroke-width: 2; stroke-linecap: round }
text { fill: var(--faded-ink); font-size: 14px; stroke: var(--sawdust); stroke-width: 3; paint-order: stroke }

@media (prefers-reduced-motion: no-preference) {
  .number-line { transition: transform 0.8s cubic-bezier(0.45, 0, 0.25, 1) }
}

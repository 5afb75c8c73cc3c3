.placard { fill: var(--ink) }
.placard rect { fill: #fffaf0; stroke: var(--ink); stroke-width: 0.8 }
.score { font-weight: 700 }

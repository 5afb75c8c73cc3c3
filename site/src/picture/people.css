.placard { fill: var(--ink) }
.placard rect { fill: #fffaf0; stroke: var(--ink); stroke-width: 0.8 }
.score { font-weight: 700 }
.bench { fill: #f0d29a; stroke: #8a5d2c; stroke-width: 0.6 }
.award { transform: translateY(-49px) }

@media (prefers-reduced-motion: no-preference) {
  .round-later { animation: appear 0.6s 0.8s backwards }
  .award { animation: land 0.5s cubic-bezier(0.5, 0, 0.6, 1.4) }
}

@keyframes land { from { opacity: 0; transform: translateY(-95px) rotate(-30deg) } }

.theater {
  display: block;
  align-self: start;
  width: 100%;
  border-radius: 10px;
  box-shadow: 0 0 0 2px #b98a32, 0 12px 30px #0008;
  font-family: var(--font-heading);
  text-anchor: middle;
  user-select: none;
}

.theater :global(text) { dominant-baseline: central }
.theater .ground { fill: var(--sawdust) }
.divider { stroke: var(--paper); stroke-width: 3; stroke-dasharray: 9 7 }
.act-hook { touch-action: pan-y pinch-zoom }
.act-hook :global(:is(.ground, .gap, .person:not(.on-stage))) { cursor: grab }

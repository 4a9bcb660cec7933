svg { border-radius: var(--radius); fill: none; stroke-width: 0.15; cursor: crosshair; touch-action: none; user-select: none }
svg:focus:not(:focus-visible) { outline: none }
circle { pointer-events: none }
.spout { stroke: #fff5; stroke-dasharray: 0.1 0.7; stroke-linecap: round }

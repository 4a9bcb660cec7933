svg { border-radius: var(--radius); fill: none; stroke-width: 0.15; cursor: crosshair; touch-action: none; user-select: none }
svg:focus:not(:focus-visible) { outline: none }
circle { pointer-events: none }
.spout { stroke: #fff5; stroke-dasharray: 0.1 0.7; stroke-linecap: round }
.dot { fill: #fffc }
.stranded { stroke: #fff5; stroke-dasharray: 0.5 }
.taken { stroke: #fffc }
.welcome { fill: #e2b25a30; stroke: var(--brass) }
.unwelcome { fill: #f4504f50; stroke: #f4504f }

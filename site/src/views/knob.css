.knob { position: relative; display: grid; justify-items: center; padding-bottom: 0.2rem; border-radius: var(--radius) }
.knob:has(:focus-visible) { outline: 2px solid var(--brass) }

/* The slider is the size of its dial, so that the focus scrolls all of that into sight. */
input { inset: 0; width: 100%; height: 100%; margin: 0 }

svg { width: 4.6rem; fill: none; stroke-linecap: round; cursor: grab; touch-action: none; user-select: none }
svg:active { cursor: grabbing }

.track { stroke: #37322c; stroke-width: 2.5 }
.level { stroke: var(--brass); stroke-width: 2.5 }
.milling { stroke: #5a5248; stroke-width: 3; stroke-dasharray: 1.6 1.63; stroke-linecap: butt }
.cap { fill: #2e2a25; stroke: #4a433b }
svg:hover .cap { fill: #3a352e }
.needle { stroke: #f6ecd6; stroke-width: 2.5 }

span { margin-top: -0.3rem; color: var(--muted-foreground); font-size: 0.78rem; white-space: nowrap }
b { color: var(--foreground); font-weight: 500; font-variant-numeric: tabular-nums }

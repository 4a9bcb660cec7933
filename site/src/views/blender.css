/* The height is fixed so that the panels below don't jump as the choice changes. */
.blender { display: grid; gap: 0.4rem; align-content: start; min-height: 3.9rem }
.blender.stale { opacity: 0.55; transition: opacity 0.2s 0.15s }
.offers, .mixer { display: flex; align-items: center; gap: 0.5rem }
.offers { flex-wrap: wrap }
.mixer input { flex: 1; min-width: 0 }
.share { min-width: 5rem; font-variant-numeric: tabular-nums }
button[aria-pressed="true"] { background: var(--brass); color: var(--table) }

.patterns {
  display: grid;
  grid-template-columns: repeat(4, minmax(0, 1fr));
  gap: 0.25rem;
  margin: 0;
  padding: 0;
  list-style: none;
  transition: opacity 0.2s;
}

.patterns.stale { opacity: 0.55; transition-delay: 0.15s }
.patterns li { position: relative; aspect-ratio: 5 / 6; border-radius: var(--radius); background: var(--table) }

.tile { gap: 0; width: 100%; height: 100% }
.tile :global(canvas) { width: 100% }
.rank { position: absolute; top: 0.1rem; left: 0.3rem; font-size: 0.62rem }
.hertz { font-variant-numeric: tabular-nums }
.tile.blended { border: 1.5px dashed var(--brass); color: var(--brass) }

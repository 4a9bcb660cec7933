.patterns {
  display: grid;
  grid-template-columns: repeat(4, minmax(0, 1fr));
  gap: 0.25rem;
  margin: 0;
  padding: 0;
  list-style: none;
  transition: opacity 0.2s;
}

.patterns.stale { opacity: 0.55; transition-delay: 0.15s }
.patterns li { position: relative; aspect-ratio: 5 / 6; border-radius: var(--radius); background: var(--table) }

.tile { grid-template-columns: auto 1fr; gap: 0; width: 100%; height: 100%; padding: 0.2rem 0.25rem 0.1rem }
.tile :global(canvas) { grid-column: 1 / -1; width: 100% }
.rank { padding-left: 0.1rem; color: var(--foreground) }
.hertz { justify-self: end; font-variant-numeric: tabular-nums }
.tile.blended { border: 1.5px dashed var(--brass); color: var(--brass) }

.shelf { display: flex; gap: 0.4rem; margin: 0; padding: 3px; overflow-x: auto; list-style: none; scrollbar-width: thin }
.shelf li { flex: none }
.shelf button { display: block; padding: 0; border: 1px solid var(--border); border-radius: 0 }
.shelf button:hover { border-color: var(--brass) }
.shelf :global(canvas) { display: block; width: 4.4rem }

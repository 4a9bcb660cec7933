.toolbar { display: grid; gap: 0.4rem; padding: 0 0.5rem 0.25rem; justify-items: center; text-align: center }
.refused { color: #ff9d84 }

/* The row keeps its height when it's empty, so that the plate doesn't move as tools change. */
.options { display: flex; flex-wrap: wrap; align-items: center; justify-content: center; gap: 0.4rem 0.75rem; min-height: 2.4rem }

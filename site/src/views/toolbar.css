.toolbar { display: grid; gap: 0.4rem; padding: 0 0.5rem 0.25rem; justify-items: center; text-align: center; container-type: inline-size }
.refused { color: #ff9d84 }

/* The row keeps its height when it's empty, so that the plate doesn't move as tools change. */
.options { display: flex; flex-wrap: wrap; align-items: center; justify-content: center; gap: 0.4rem 0.75rem; min-height: 2.4rem }

/* Where five tools won't fit in a row, each has its icon over its name. */
@container (max-width: 29rem) {
  .toolbar > :global(.segmented button) { flex-direction: column; gap: 0.1rem; min-width: 3.6rem; min-height: 2.75rem; padding: 0.25rem 0.5rem; font-size: 0.8rem; line-height: 1 }
}

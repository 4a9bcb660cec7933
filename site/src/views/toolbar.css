.toolbar { display: grid; gap: 0.4rem; padding: 0 0.5rem 0.25rem; justify-items: center; text-align: center; container-type: inline-size }
.refused { color: #ff9d84 }

/* The row keeps its height when it's empty, so that the plate doesn't move as tools change. */
.options { display: flex; flex-wrap: wrap; align-items: center; justify-content: center; gap: 0.4rem 0.75rem; min-height: 2.4rem }

/* Where five tools won't fit in a row, each has its icon over its name. */
@container (max-width: 29rem) {
  .toolbar > :global(.segmented button) { flex-direction: column; gap: 0.1rem; min-width: 3.6rem; min-height: 2.75rem; padding: 0.25rem 0.5rem; font-size: 0.8rem; line-height: 1 }
}

/* Under a narrow plate, Punch's choices take two rows. A finger's buttons are larger. */
@media (width > 42rem) and (height > 26rem) {
  @container (max-width: 26rem) { .options { min-height: 4.4rem } }
  @media (pointer: coarse) {
    @container (max-width: 29.5rem) { .options { min-height: 5.9rem } }
  }
}

/* A short window has no room for the choices under the tools, so they stand beside the plate. */
@media (width > 42rem) and (height <= 26rem) {
  .toolbar { position: relative }
  .options { position: absolute; inset: auto 0 calc(100% + 0.5rem); pointer-events: none }
  .options > :global(*) { flex-direction: column; width: 4.75rem; pointer-events: auto }
  .options > :global(:last-child) { margin-left: auto }
  .options :global(button) { padding-inline: 0.25rem; font-size: 0.8rem; white-space: normal }
}

/* On a short phone they scroll by, so they come straight after the tools. */
@media (width <= 42rem) and (height <= 26rem) {
  .options { row-gap: 0.2rem }
  .advice { order: 1 }
}

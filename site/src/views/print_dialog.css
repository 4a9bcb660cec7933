.viewer { width: fit-content; max-width: calc(100vw - 1.5rem); max-height: calc(100dvh - 1.5rem); padding: 1.25rem }
.spread { display: flex; gap: 1.25rem; align-items: start }

.spread :global(canvas) {
  flex: none;
  width: min((100dvh - 5rem) * 5 / 6, 100vw - 22rem);
  box-shadow: 0 6px 30px #000a;
}

.details { display: grid; gap: 0.75rem; width: 15.5rem }
.details h2 { font-size: 1.4rem }
.details :global(.segmented button) { flex: 1 }
.layers { display: grid; gap: 0.5rem; margin: 0 0 0.5rem; padding: 0; list-style: none }
.layers span { display: block }
.reuse { display: flex; flex-wrap: wrap; gap: 0.3rem; margin: 0.25rem 0 }
.afterthoughts { display: grid; padding-top: 0.5rem; border-top: 1px solid var(--border) }
.afterthoughts button { justify-content: start }

/* The dialog is apart from the layouts in app.css, so these sizes needn't follow theirs. */
@media (max-width: 40rem) {
  .spread { flex-direction: column; align-items: center }
  .spread :global(canvas) { width: min(100vw - 4.5rem, 42dvh) }
  .details { width: 100% }
}

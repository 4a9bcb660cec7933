.scene { display: flex; flex-direction: column; align-items: center; gap: 0.25rem; min-height: 0; container-type: inline-size }
.heading { display: flex; align-items: center; gap: 0.4rem; padding-left: 2rem }
.caption { font: italic 1.1rem / 1.1 var(--font-heading); text-align: center; text-wrap: balance }

/* Each layout in app.css sets --stage-size. */
.stage { position: relative; height: min(100cqw, var(--stage-size)); min-height: 0; aspect-ratio: 1 }
.stage > :global(*) { position: absolute; inset: 0; width: 100%; height: 100% }

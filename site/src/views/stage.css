.heading { display: flex; align-items: center; gap: 0.4rem; padding-left: 2rem }
.caption { font: italic 1.1rem var(--font-heading) }

.stage {
  position: relative;
  width: min(100%, max(100dvh - 11rem, 18rem));
  aspect-ratio: 1;
}

.stage > :global(*) { position: absolute; inset: 0; width: 100%; height: 100% }

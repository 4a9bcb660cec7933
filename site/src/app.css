.studio {
  display: grid;
  grid-template: "title stage right" auto "left stage right" 1fr / 18.5rem minmax(0, 1fr) 22rem;
  min-height: 100dvh;
}

.title, .left, .right {
  display: flex;
  flex-direction: column;
  gap: 1.1rem;
  padding: 1.25rem;
  background: var(--panel);
}

.title { grid-area: title; gap: 0.6rem; padding-bottom: 0.25rem }
.title p { color: var(--muted-foreground) }
.left { grid-area: left }
.right { grid-area: right }

.middle {
  grid-area: stage;
  display: flex;
  flex-direction: column;
  align-items: center;
  justify-content: center;
  gap: 0.5rem;
  padding: 0.75rem;
  background: radial-gradient(closest-side, #1d1a17, var(--table));
}

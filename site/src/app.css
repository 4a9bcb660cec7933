/* On a wide screen, the plate stays put between two columns that scroll. */
.studio {
  display: grid;
  grid-template: "title stage right" auto "left stage right" minmax(0, 1fr) / 18.5rem minmax(0, 1fr) clamp(22rem, 24vw, 27rem);
  height: 100dvh;
}

.title, .left, .right {
  display: flex;
  flex-direction: column;
  gap: 1rem;
  padding: 1.25rem;
  background: var(--panel);
}

.title { grid-area: title; gap: 0.6rem; padding-bottom: 0.25rem }
.title p { color: var(--muted-foreground) }
.left { grid-area: left }
.right { grid-area: right }
.left, .right { overflow-y: auto; scrollbar-width: thin }
.history { margin-top: auto }

/* A control that takes the focus has to scroll clear of a toast, at the window's bottom right. */
.right { --toast-room: 4.5rem }
.studio :global(:is(button, input)) { scroll-margin-bottom: var(--toast-room, 0) }

/* This never scrolls, so all of it has to fit in the window. The plate gives way if it must. */
.middle {
  --stage-size: calc(100dvh - 11.5rem);
  grid-area: stage;
  display: flex;
  flex-direction: column;
  justify-content: center;
  gap: 0.5rem;
  height: 100dvh;
  padding: 0.5rem;
  background: radial-gradient(closest-side, #1d1a17, var(--table));
}

@media (max-width: 68rem) {
  .studio { grid-template: "stage title" "stage left" "stage right" 1fr / minmax(0, 1fr) 21rem; height: auto }
  .left, .right { --toast-room: 4.5rem; overflow: visible }
  .middle { position: sticky; top: 0; align-self: start }
}

/* In a short window, the plate leaves room on each side for a tool's choices. */
@media (max-height: 26rem) {
  .middle { --stage-size: min(100dvh - 8.25rem, 100cqw - 10rem); gap: 0.25rem; padding-block: 0.25rem }
}

/* On a phone, the plate stays in sight at the top while the controls pass under it. */
@media (max-width: 42rem) {
  .studio { display: flex; flex-direction: column }
  .title { padding-bottom: 1rem }
  .middle { --stage-size: 42dvh; display: contents }
  .left, .right { --toast-room: clamp(0rem, 58dvh - 14rem, 4.5rem); order: 1 }

  /* A control that takes the focus has to scroll clear of the plate and its caption. */
  .studio :global(:is(.step, .toolbar) :is(button, input)) { scroll-margin-top: calc(42dvh + 3rem) }
}

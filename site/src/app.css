/* The page's layouts. All of their rules are in this file, even those that restyle a view.

   Layout          Window's width   Window's height   Where the plate is
   wide            over 68rem       any               between two columns that scroll
   medium          42 to 68rem      any               beside one column
   phone           up to 42rem      any               on a band at the top

   Each of those is then adjusted to the window's height:

   tall            over 42rem       over 26rem        over a tool's choices
   short           over 42rem       up to 26rem       between a tool's choices
   short phone     up to 42rem      up to 26rem       on its band, with the choices next to the tools

   A media query can't use a variable, so to move a bound, change each query below that has it, and
   its constant in app.tests, where a rem is 16 pixels. Two widths are also 26rem, but they needn't
   move with the height. The print's dialog has a bound of its own, in views/print_dialog.css. */

/* Wide, which the other layouts begin from. */
.studio {
  display: grid;
  grid-template: "title stage right" auto "left stage right" minmax(0, 1fr) / 18.5rem minmax(0, 1fr) clamp(22rem, 24vw, 27rem);
  height: 100dvh;
}

.title, .left, .right {
  display: flex;
  flex-direction: column;
  gap: 1rem;
  padding: 1.25rem;
  background: var(--panel);
}

.title { grid-area: title; gap: 0.6rem; padding-bottom: 0.25rem }
.title p { color: var(--muted-foreground) }
.left { grid-area: left }
.right { grid-area: right }
.left, .right { overflow-y: auto; scrollbar-width: thin }
.history { margin-top: auto }

/* A control that takes the focus has to scroll clear of a toast, at the window's bottom right. */
.right { --toast-room: 4.5rem }
.studio :global(:is(button, input)) { scroll-margin-bottom: var(--toast-room, 0) }

/* This never scrolls, so all of it has to fit in the window. The plate gives way if it must. */
.middle {
  --stage-size: calc(100dvh - 11.5rem);
  grid-area: stage;
  display: flex;
  flex-direction: column;
  justify-content: center;
  gap: 0.5rem;
  height: 100dvh;
  padding: 0.5rem;
  background: radial-gradient(closest-side, #1d1a17, var(--table));
}

/* Medium, which the phone begins from. */
@media (width <= 68rem) {
  .studio { grid-template: "stage title" "stage left" "stage right" 1fr / minmax(0, 1fr) 21rem; height: auto }
  .left, .right { --toast-room: 4.5rem; overflow: visible }
  .middle { position: sticky; top: 0; align-self: start }
}

/* Phone. The plate stays in sight at the top while the controls pass under it. */
@media (width <= 42rem) {
  .studio { --phone-stage: 42dvh; --under-stage: calc(100dvh - var(--phone-stage)); display: flex; flex-direction: column }
  .title { padding-bottom: 1rem }
  .middle { --stage-size: var(--phone-stage); display: contents }
  .middle :global(.scene) { position: sticky; top: 0; z-index: 3; gap: 0; padding: 0.25rem; background: var(--table) }
  .left, .right { --toast-room: clamp(0rem, var(--under-stage) - 14rem, 4.5rem); order: 1 }

  /* A blend's caption may take two lines, and mustn't push the Mix slider from under a finger. */
  .middle :global(.heading) { min-height: 2.45rem }

  /* A control that takes the focus has to scroll clear of the plate and its caption. */
  .studio :global(:is(.step, .toolbar) :is(button, input)) { scroll-margin-top: calc(var(--phone-stage) + 3rem) }
}

/* Tall. Punch's choices take two rows if the toolbar is narrow, and a finger's buttons are larger. */
@media (width > 42rem) and (height > 26rem) {
  @container (width <= 26rem) { .middle :global(.options) { min-height: 4.4rem } }
  @media (pointer: coarse) {
    @container (width <= 29.5rem) { .middle :global(.options) { min-height: 5.9rem } }
  }
}

/* Short. There's no room for the choices under the tools, so the plate leaves 5rem on each side. */
@media (width > 42rem) and (height <= 26rem) {
  .middle { --stage-size: min(100dvh - 8.25rem, 100cqw - 10rem); gap: 0.25rem; padding-block: 0.25rem }
  .middle :global(.toolbar) { position: relative }
  .middle :global(.options) { position: absolute; inset: auto 0 calc(100% + 0.5rem); pointer-events: none }
  .middle :global(.options > *) { flex-direction: column; width: 4.75rem; pointer-events: auto }
  .middle :global(.options > :last-child) { margin-left: auto }
  .middle :global(.options button) { padding-inline: 0.25rem; font-size: 0.8rem; white-space: normal }
}

/* Short phone. The choices scroll by, so they come straight after the tools. */
@media (width <= 42rem) and (height <= 26rem) {
  .middle :global(.options) { row-gap: 0.2rem }
  .middle :global(.advice) { order: 1 }

  /* In a wider window, four thumbnails to a row would be taller than the strip under the plate. */
  @media (width > 26rem) {
    .right :global(.patterns) { grid-template-columns: repeat(6, minmax(0, 1fr)) }
  }
}

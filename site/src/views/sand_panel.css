.jars { display: grid; grid-template-columns: repeat(6, minmax(0, 1fr)); gap: 0.15rem }

.heap {
  width: 36px;
  height: 20px;
  clip-path: path("M0 20C9 17 13 0 18 0S27 17 36 20Z");
  background-image: radial-gradient(#0005 0.6px, transparent 0.9px), linear-gradient(90deg, #fff3, #0004);
  background-size: 3px 3px, auto;
}

/* The three figures read as a sum. */
.tally { display: grid; grid-template-columns: repeat(3, 1fr); margin: 0; text-align: center }
.tally div { position: relative; display: flex; flex-direction: column-reverse }
.tally div + div::before { content: "+"; position: absolute; top: 0.1rem; left: -0.3rem; color: var(--muted-foreground) }
.tally div:last-child::before { content: "=" }
.tally dd { margin: 0; font-size: 1rem; font-variant-numeric: tabular-nums }
.tally dt { color: var(--muted-foreground); font-size: 0.72rem; font-weight: 400 }

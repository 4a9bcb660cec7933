@import "stet/look";

@palette { color: #e2b25a; gray: warm }

:root {
  --font-heading: "Iowan Old Style", "Palatino Linotype", Palatino, Georgia, serif;
  --font-size: 14px;
  --radius: 8px;
  --brass: #e2b25a;
  --table: #100f0e;
  --panel: #191715;
}

body { background: var(--table) }

h1, h2, p { margin: 0 }
h1, h2 { font-family: var(--font-heading); font-weight: 500 }
h1 { font-size: 1.7rem; line-height: 1.1 }
h2 { font-size: 1.05rem }

/* The panels are numbered in the order that a visitor would use them. */
main { counter-reset: step }
.step { display: grid; gap: 0.65rem; counter-increment: step }
.step > header { display: flex; align-items: center; gap: 0.15rem }
.step h2 { margin-right: auto }
.step h2::before { content: counter(step) / ""; margin-right: 0.55rem; color: var(--brass) }

.pair { display: grid; grid-template-columns: 1fr 1fr; gap: 0.5rem }

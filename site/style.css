@import "stet/look";

@palette { color: #e2b25a; gray: warm }

:root {
  --font-heading: "Iowan Old Style", "Palatino Linotype", Palatino, Georgia, serif;
  --font-size: 14px;
  --radius: 8px;
  --brass: #e2b25a;
  --table: #100f0e;
  --panel: #191715;
}

body, main { background: var(--table) }

h1, h2, p { margin: 0 }
h1, h2 { font-family: var(--font-heading); font-weight: 500 }
h1 { font-size: 1.7rem; line-height: 1.1 }
h2 { font-size: 1.05rem }

/* The panels are numbered in the order that a visitor would use them. */
main { counter-reset: step }
.step { display: grid; grid-template-columns: minmax(0, 1fr); gap: 0.65rem; counter-increment: step }
.step > header { display: flex; align-items: center; gap: 0.15rem }
.step h2 { margin-right: auto }
.step h2::before { content: counter(step) / ""; margin-right: 0.55rem; color: var(--brass) }

.pair { display: grid; grid-template-columns: 1fr 1fr; gap: 0.5rem }
.setting { display: flex; align-items: center; justify-content: space-between; gap: 0.5rem }
.hint { color: var(--muted-foreground); font-size: 0.8rem }

/* A button that's a small picture over a word. */
.tile {
  display: grid;
  gap: 0.1rem;
  justify-items: center;
  padding: 0.3rem 0.2rem 0.15rem;
  border: 1.5px solid transparent;
  border-radius: var(--radius);
  color: var(--muted-foreground);
  font-size: 0.72rem;
}

.tile:hover { border-color: var(--border) }
.tile[aria-pressed="true"] { border-color: var(--brass); color: var(--brass) }

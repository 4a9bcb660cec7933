.presets, .dials { display: grid; grid-template-columns: repeat(3, minmax(0, 1fr)); gap: 0.25rem }
.dials { row-gap: 0.5rem; margin: 0.4rem 0 }

.presets button { padding-top: 0.45rem; background: var(--table) }
.presets svg { width: 2.2rem; height: 2.2rem; fill: #272a31; fill-rule: evenodd; stroke: currentColor; stroke-width: 2.5 }

svg { width: 100%; max-width: 300px }
polygon { fill: var(--water); opacity: 0.4 }
.curve { fill: none; stroke: var(--blue) }
.axes { fill: none; stroke: var(--ink) }
text { font-size: 10px; fill: var(--faint-ink) }
circle { fill: var(--paper); stroke: var(--blue) }
circle.confirmed { fill: var(--blue) }

aside { display: grid; grid-template-columns: repeat(auto-fit, minmax(250px, 1fr)) }
.group { display: grid; gap: 6px; align-content: start; padding: 7px 14px 14px; border-bottom: var(--rule) }
p input.typed { display: inline-block; width: 46px; height: 24px; text-align: center }
.dial { display: grid; grid-template-columns: 1fr auto }
.dial span { color: var(--blue) }
.dial input { grid-column: span 2; width: 100% }

.in-full { padding: 6px 12px; border-top: var(--rule) }
h3 { color: var(--faint-ink); break-after: avoid }
ul { columns: 2; column-gap: 24px; margin: 4px 0 0; padding: 0; list-style: none; font-size: 13px; line-height: 18px }
li { display: grid; grid-template-columns: 42px minmax(0, 1fr); margin: 0; overflow-wrap: anywhere; break-inside: avoid }
b { font: 700 10.5px/18px var(--font-sans); color: var(--faint-ink) }
i { font-family: var(--font-heading); color: var(--faint-ink) }

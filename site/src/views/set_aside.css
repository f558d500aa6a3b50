h3 { padding: 6px 12px; border-bottom: var(--hairline); color: var(--faint-ink) }
h3:not(:first-of-type) { border-top: var(--rule) }

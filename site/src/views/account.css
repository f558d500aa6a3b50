.heading { padding: 4px 12px; border-top: var(--hairline); overflow-wrap: anywhere }

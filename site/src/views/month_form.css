.fields { display: grid; grid-template-columns: 2fr 1fr; gap: 12px }
.which { border: 2px solid var(--ink); background: var(--paper) }
h2 { font: 700 24px/1.4 var(--font-heading) }

header { display: flex; flex-wrap: wrap; align-items: center; justify-content: space-between; gap: 12px; margin-bottom: 14px }
h1 { font: 700 clamp(26px, 4vw, 38px)/1.2 var(--font-heading); letter-spacing: -0.01em }
.month { font-size: 22px; font-weight: 700 }
.boxes { border: 2px solid var(--ink) }
.minutes { grid-column: 1 / -1; display: grid; grid-template-columns: 40px 1fr; column-gap: 6px; align-items: baseline }
.date-range { white-space: nowrap }

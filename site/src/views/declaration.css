.declaration { padding: 14px 12px; border-bottom: var(--rule); font: 17px/1.45 var(--font-heading) }
form { max-width: none }
.boxes .line { flex-grow: 4 }
.boxes .act { align-content: center }
.boxes .date { line-height: 56px; color: var(--blue) }

.boxes .signature {
  min-height: 56px;
  margin-bottom: 6px;
  border-bottom: var(--rule);
  font: italic 30px/55px "Snell Roundhand", "Segoe Script", var(--font-heading);
  color: var(--blue);
  overflow-wrap: anywhere;
}

.stamp {
  padding: 2px 16px;
  border: 4px double;
  rotate: -4deg;
  color: var(--red);
  font: 700 20px/1.5 var(--font-sans);
  letter-spacing: 0.14em;
  text-transform: uppercase;
}

.stamp.reconciled { color: var(--green) }

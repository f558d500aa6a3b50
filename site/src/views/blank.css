/* An unseen copy of the text sets the size, and the field covers it. */
.growing { position: relative; min-width: 14ch; border-bottom: 1px dotted var(--faint-ink) }
.growing::after { content: attr(data-text) " "; display: block; visibility: hidden }
.growing::after, textarea { padding: 2px 0; font: inherit; white-space: pre-wrap; overflow-wrap: anywhere }

textarea {
  position: absolute;
  inset: 0;
  width: 100%;
  height: 100%;
  min-height: 0;
  max-height: none;
  border: 0;
  background: none;
  box-shadow: none;
  color: var(--blue);
  overflow: hidden;
  resize: none;
}

.toolbar {
  display: flex;
  flex-wrap: wrap;
  align-items: center;
  gap: 4px;
  padding: 7px max(8px, (100% - 1260px) / 2);
  background: #2f3c41;
  color: var(--paper);
}

button { min-height: 32px; padding-inline: 10px; border-color: transparent; background: none; box-shadow: none; color: inherit }
button:enabled:hover { background: #fff2 }
button.lead, button.lead:enabled:hover { background: var(--paper); color: var(--ink) }
:focus-visible { outline-color: var(--highlight) }

.progress { display: flex; flex: 1; justify-content: end; gap: 14px; padding: 4px 8px; white-space: nowrap }
.progress a { color: inherit; text-decoration-color: #fff6 }

@media (min-width: 1080px) {
  .toolbar { position: sticky; top: 0; z-index: 5 }
}

@media (max-width: 700px) {
  .toolbar { justify-content: space-between; gap: 0 }
  button { padding-inline: 6px; font-size: 13px }
  .progress { order: 1; flex-basis: 100%; flex-wrap: wrap; row-gap: 0; justify-content: space-between }
}

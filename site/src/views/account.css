h3 { padding: 6px 12px; border-bottom: var(--hairline); color: var(--faint-ink) }
h3:not(:first-of-type) { border-top: var(--rule) }
.heading { padding: 4px 12px; border-top: var(--hairline); overflow-wrap: anywhere }
.count { white-space: nowrap }

/* A long remark takes what room is left, and doesn't squeeze the figures. */
@media print, (min-width: 1080px) {
  .figure { display: inline-block; width: max-content; max-width: 24ch }
}

/* "No remark" lies in the empty field, until she types there. */
@media screen {
  .remark { position: relative }
  .remark p { position: absolute; top: 2px; pointer-events: none }
  :global(.growing:not([data-text=""])) ~ p { display: none }
}

/* A long remark takes what room is left, and doesn't squeeze the figures. */
@media print, (min-width: 1080px) {
  .figure { display: inline-block; width: max-content; max-width: 24ch }
}

/* "No remark" lies in the empty field, until she types there. */
@media screen {
  .remark { position: relative }
  .remark p { position: absolute; top: 2px; pointer-events: none }
  :global(.growing:not([data-text=""])) ~ p { display: none }
}

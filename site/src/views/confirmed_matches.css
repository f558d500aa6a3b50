/* A long remark takes what room is left, and doesn't squeeze the figures. */
@media print, (min-width: 1080px) {
  .figure { display: inline-block; width: max-content; max-width: 24ch }
}

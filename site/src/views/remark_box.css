/* The message lies over the blank until she types there, so its going moves nothing. The box always
   has room for the 14 letters of "Needs a remark". */
@media screen {
  .remark-box { position: relative; min-width: 14ch }
  p { position: absolute; top: 2px; white-space: nowrap; pointer-events: none }
  :global(input) ~ p { top: 6px }
  :global(:is(input:focus, .growing):not([data-text=""])) ~ p { display: none }
}

.brought { display: block; font: 700 10px/11px var(--font-sans); color: var(--blue) }

/* On a phone, a row of the log has two lines already. */
@media screen and (max-width: 700px) {
  :global(.detail) > .brought { display: inline; margin-right: 4px; font-size: 9px }
}

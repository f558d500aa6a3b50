[data-tone] { color: var(--red) }
[data-tone=explained] { color: var(--green) }
.particulars, .print-only { white-space: normal; overflow-wrap: anywhere }
.whereabouts { white-space: nowrap }
.hint { font: italic 14px/1.3 var(--font-heading); color: var(--blue) }
button.link { min-width: 3ch; justify-content: start; font: inherit; text-decoration: underline }
select { border: var(--hairline); background-color: #fffefa; min-height: 30px; width: 215px; max-width: 100%; padding-block: 0; font: 13px var(--font-sans); white-space: normal }
input.remark { width: 100%; font-size: 13px }

@media screen and (width >= 1080px) {
  input.remark { min-width: 190px }
}

/* On a tablet, the fields give up some room so that the particulars stay readable. */
@media screen and (48rem < width < 1080px) {
  .particulars { min-width: 20vw }
  .whereabouts { display: grid }
  select { width: 17vw; min-width: 130px }
}

@media screen and (width <= 48rem) {
  select { width: 100%; max-width: 215px }
}

.workings { display: flex; flex-direction: column-reverse }

@media screen and (min-width: 1080px) {
  .workings { display: grid; grid-template-columns: minmax(0, 1fr) 272px; align-items: start }
  .columns-area { align-self: stretch; border-right: var(--rule) }
  .tuner-area { position: sticky; top: 48px }
}

/* Where there's room, the tuning stays in sight beside the columns. Elsewhere it's above them. */
@media screen and (min-width: 1080px) {
  .workings { display: grid; grid-template-columns: minmax(0, 1fr) 272px; align-items: start }
  .columns-area { align-self: stretch; border-right: var(--rule) }
  .tuner-area { position: sticky; top: 46px; order: 1; max-height: calc(100dvh - 46px); overflow-y: auto }
}

.alert { margin-bottom: 16px }

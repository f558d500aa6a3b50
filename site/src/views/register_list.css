section { max-width: 1260px; margin: 0 auto; padding: 0 min(40px, 3vw); border-bottom: var(--rule); background: var(--shade) }
header { display: flex; flex-wrap: wrap; align-items: center; gap: 4px 12px; padding-block: 4px }
h2 { font: 700 17px/28px var(--font-heading) }
.backups { display: flex; gap: 6px; margin-left: auto }
.alert { margin-bottom: 12px }

/* Half a row shows, so it's plain that a long register scrolls. */
.rows { max-height: 178px; margin-bottom: 12px; border: var(--rule); background: var(--paper); overflow-y: auto }
.rows button { min-height: 0; padding: 0; font: inherit; text-decoration: underline }
.rows [aria-current=true] { background: var(--highlight); box-shadow: 0 0 0 3px var(--highlight); font-weight: 700; text-decoration: none }
[data-stamp] { color: var(--red) }
[data-stamp=reconciled] { color: var(--green) }

.paste { width: 1080px; max-width: calc(100vw - 16px); border: 2px solid var(--ink); background: var(--paper) }
form { max-width: none }
h2 { font: 700 24px/1.4 var(--font-heading) }
.lists { display: grid; grid-template-columns: repeat(auto-fit, minmax(min(340px, 100%), 1fr)); gap: 20px }
.field { display: grid; align-content: start; gap: 6px }
.field header { display: flex; align-items: end; justify-content: space-between }

textarea {
  field-sizing: fixed;
  height: 40dvh;
  max-height: none;
  font: 13px/1.5 var(--typed);
  white-space: pre;
}

.order { display: flex; flex-wrap: wrap; align-items: center; gap: 8px; margin-right: auto }
.order select { width: auto }

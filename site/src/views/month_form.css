.fields { display: grid; grid-template-columns: 2fr 1fr; gap: 12px }

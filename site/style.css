@import "stet/look";

@palette { color: #1d4a7a; gray: warm }

/* The form is printed in black, filled in with a typewriter, and marked up in blue and red. */
:root {
  --paper: #fbf8ef;
  --shade: #efeadb;
  --ink: #23211c;
  --faint-ink: #655f51;
  --blue: #1d4a7a;
  --water: #8dbbdc;
  --red: #a82d20;
  --green: #2f6439;
  --highlight: #fbeaa6;
  --rule: 1px solid var(--ink);
  --hairline: 1px solid #cfc7b2;
  --typed: "Courier Prime", Menlo, Consolas, "Liberation Mono", monospace;
  --font-sans: "Helvetica Neue", Arial, "Liberation Sans", sans-serif;
  --font-heading: "Iowan Old Style", Georgia, "Liberation Serif", serif;
  --font-size: 14px;
  --radius: 0px;
}

.desk { display: flow-root; min-height: 100dvh; background: #4a5a60; color: var(--ink) }
.desk :where(h1, h2, h3, p) { margin: 0 }

.sheet {
  max-width: 1260px;
  margin: 0 auto 48px;
  padding: 28px min(40px, 3vw) 36px;
  background: var(--paper);
  box-shadow: 0 2px 24px #0006;
}

.caption {
  font: 700 10.5px/1.4 var(--font-sans);
  letter-spacing: 0.08em;
  text-transform: uppercase;
}

.typed { font-family: var(--typed) }
.filled { color: var(--blue); white-space: normal; overflow-wrap: anywhere }
.nil { padding: 14px 12px }
.footnote { padding: 4px 12px; border-top: var(--hairline); overflow-wrap: anywhere }
.amiss { color: var(--red) }
.small-print { font: italic 14px/1.35 var(--font-heading); color: var(--faint-ink) }

/* A row of ruled boxes, each with a caption in its corner. */
.boxes { display: flex; flex-wrap: wrap; gap: 1px; background: var(--ink) }
.boxes > * { flex: 1 1 190px; display: grid; gap: 0; align-content: start; padding: 6px 12px; background: var(--paper) }
.boxes > * > .print-only { grid-area: 2 / 1; justify-self: stretch }
.boxes .typed { font-size: 15px; line-height: 30px }

/* Ordinary buttons are ruled like the rest of the form. */
:is(.sheet, .register, dialog) button:not(.primary, .danger, .plain, .link, .ghost) {
  border: 1px solid;
  background: #fffefa;

  &:enabled:hover, &[aria-pressed=true] { background: var(--highlight) }
}

input.typed {
  min-height: 0;
  height: 30px;
  padding: 0;
  border: 0;
  border-bottom: 1px dotted var(--faint-ink);
  background: none;
  box-shadow: none;
  color: var(--blue);
}

.exception-number {
  display: inline-block;
  min-width: 20px;
  border: 1.5px solid;
  background: var(--paper);
  font: 700 11px/17px var(--font-sans);
  text-align: center;
}

.schedule { --row-background: var(--paper); margin: 0; padding: 0; border: 0; background: none }
.schedule th { font: 700 10.5px var(--font-sans); letter-spacing: 0.08em; text-transform: uppercase; color: var(--ink); background: none }
.schedule td { font: 13px/1.4 var(--typed); white-space: normal }
.schedule td.pasted { overflow-wrap: anywhere }

/* Up to 48rem, extra/data_table draws a screen's rows as cards, which these rules would spoil. */
@media screen and (width <= 48rem) {
  .schedule { padding-inline: 10px }
}

@media print, (width > 48rem) {
  .schedule :is(th, td) { height: 32px; padding: 4px 12px; border-bottom: var(--hairline) }
  .schedule :is(th, td) + * { border-left: var(--hairline) }
  .schedule th { border-bottom: var(--rule) }
}

/* A tablet only has room for every column if they're closer together. */
@media screen and (48rem < width < 1080px) {
  .schedule :is(th, td) { padding-inline: 6px }
}

@media screen {
  .print-only { display: none }
}

@media screen and (max-width: 700px) {
  .sheet { padding: 16px 8px; margin-bottom: 0 }
}

@page { margin: 12mm }

@media print {
  .screen-only { display: none !important }
  .desk { --paper: #fff; background: none }

  /* Paper is narrower than the screen that the form is laid out for. */
  .sheet { zoom: 0.7; margin: 0; padding: 0; box-shadow: none; print-color-adjust: exact }
  /* At that size, a thinner gap can round to nothing. */
  .boxes { gap: calc(1px / 0.7) }
  /* extra/data_table paints a row in the paper's color, and on past its ends, over the part's sides. */
  .schedule td { background: none; box-shadow: none }
  #part-2, #part-6, .schedule tr { break-inside: avoid }
}

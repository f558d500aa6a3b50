.heads, .block {
  --margin: 62px;
  /* It always has room for a knot, with an exception's flag on each side. */
  --channel: max(22%, 160px);
  --flag-gap: 3px;
  --column: calc((100% - var(--margin) - var(--channel) - 6px) / 2);
}

.heads {
  display: grid;
  grid-template-columns: var(--margin) var(--column) var(--channel) var(--column);
  padding: 7px 0;
  border-bottom: var(--rule);
}

.heads > :first-child { padding-left: 12px }
.heads small { font: 400 11px var(--font-sans); letter-spacing: 0; text-transform: none }

.block { position: relative; break-inside: avoid }
.block > * { position: absolute }
.day { inset-inline: 0; padding: 9px 0 0 12px; border-top: var(--hairline); font: 13px var(--font-heading) }
.day b { font-size: 16px }

.block > svg { left: calc(var(--margin) + var(--column)); width: var(--channel); height: 100%; isolation: isolate }
line { vector-effect: non-scaling-stroke }
/* Where matches cross, one's line shows through the other's band. */
.water { stroke: var(--water); stroke-linecap: round; opacity: 0.28; mix-blend-mode: darken }
.ink { stroke: var(--blue); stroke-dasharray: 5 4 }
.confirmed .water { opacity: 0.75 }
.confirmed .ink line { stroke-dasharray: none; stroke-width: 1.75 }
.picked .water { stroke: #f0c937; opacity: 0.8 }

.knot {
  left: calc(var(--margin) + var(--column) + var(--channel) / 2);
  z-index: 2;
  display: grid;
  place-content: center;
  padding: 0;
  width: 24px;
  height: 24px;
  min-height: 0;
  translate: -50% -50%;
  border: 1.5px solid var(--blue);
  border-radius: 50%;
  background: var(--paper);
  color: var(--blue);
  font-weight: 700;
  cursor: pointer;
  scroll-margin-block: 60px;
}

.knot :global(svg) { margin: 0; stroke-width: 3 }
.knot:hover, .knot[aria-pressed=true] { box-shadow: 0 0 0 4px var(--highlight) }
.knot.confirmed { background: var(--blue); color: var(--paper) }

.entry {
  --tone: var(--red);
  display: flex;
  align-items: center;
  gap: 8px;
  width: var(--column);
  padding: 0 8px;
  border: 1px solid var(--tone);
  background: #fffefa;
  font-size: 13px;
  font-weight: 400;
  white-space: nowrap;
  cursor: pointer;
}

.entry[data-side=dam] { left: var(--margin) }
.entry[data-side=river] { right: 6px }
.entry[data-standing=proposed] { --tone: #9a9380 }
.entry[data-standing=explained] { --tone: var(--green) }
.entry[data-standing=matched] { --tone: var(--blue); background: #e9f1f6 }
.entry:has(.flag) { z-index: 1 }
.entry:hover { background: var(--shade) }
.entry:has(:checked) { background: var(--highlight) }
.entry input { flex: none; width: 13px; height: 13px; margin: 0; scroll-margin-block: 60px 220px }

.reference { min-width: 24px; font: 700 10.5px var(--font-sans); color: var(--faint-ink) }
.detail { flex: 1; min-width: 0; overflow: hidden; text-overflow: ellipsis }
.detail i { font-family: var(--font-heading); color: var(--faint-ink) }

.flag { position: absolute; display: flex; align-items: center; gap: 5px; color: var(--tone); font: italic 12.5px var(--font-heading) }
[data-side=dam] .flag { left: calc(100% + var(--flag-gap)) }
[data-side=river] .flag { right: calc(100% + var(--flag-gap)); flex-direction: row-reverse }

@media screen and (max-width: 700px) {
  .heads, .block { --margin: 32px; --channel: max(19%, 68px); --flag-gap: 1px }
  .heads > :first-child { visibility: hidden }
  .heads > span { white-space: nowrap }
  .day { padding: 5px 0 0 4px; font-size: 11px; line-height: 1.1 }
  .day b { display: block }
  .entry { flex-wrap: wrap; align-content: center; gap: 0 5px; padding: 0 4px; font-size: 11px; line-height: 13px }
  .entry input { scroll-margin-bottom: 330px }
  .detail { order: 1; flex-basis: 100% }
  .change { margin-left: auto }
  .flag span { display: none }
}

// Reads the ruled tables as they're drawn.

// Chromium lays out in 64ths of a pixel, and lets a full line run over by one of them.
const layoutUnit = 1 / 64

const shown = (within, selector) => [...within.querySelectorAll(selector)].filter(it => it.checkVisibility())
const boxOf = it => it.getBoundingClientRect()

// The heading that's over a cell, or else its own label, if that starts inside it.
function labelOf(cell) {
  const heading = cell.closest("table").rows[0].cells[cell.cellIndex]
  const [above, box] = [boxOf(heading), boxOf(cell)]
  if (above.height > 0 && above.left == box.left && above.right == box.right) return heading.textContent

  const label = getComputedStyle(cell, "::before")
  const start = parseFloat(getComputedStyle(cell).paddingLeft) + parseFloat(label.marginLeft)
  return label.display != "none" && start >= 0 && label.content.match(/^"(.+?)"/)?.[1] || null
}

// Each row's words, by their labels, leaving out its title or number.
function readRows(part) {
  const wordsOf = cell => cell.querySelector("select")?.selectedOptions[0].text ?? cell.innerText
  return shown(document, `${part} tbody tr`).map(row =>
    Object.fromEntries(shown(row, "td + td").map(cell => [labelOf(cell), wordsOf(cell)])))
}

const nameOf = cell => `"${cell.innerText.slice(0, 30)}" in ${cell.closest("section").id}`

// The box of each line of words that an element shows.
function linesIn(element) {
  const [walker, range, lines] = [document.createTreeWalker(element, NodeFilter.SHOW_TEXT), new Range(), []]
  while (walker.nextNode()) {
    range.selectNode(walker.currentNode)
    lines.push(...range.getClientRects())
  }
  return lines
}

// Each count in a cell, such as "3 queried", that has its figure and its word on one line.
function wholeCountsIn(cell) {
  const [walker, range, lines] = [document.createTreeWalker(cell, NodeFilter.SHOW_TEXT), new Range(), new Map()]
  while (walker.nextNode()) {
    for (const word of walker.currentNode.data.matchAll(/\w+/g)) {
      range.setStart(walker.currentNode, word.index)
      range.setEnd(walker.currentNode, word.index + word[0].length)
      const top = boxOf(range).top
      lines.set(top, `${lines.get(top) ?? ""} ${word[0]}`)
    }
  }
  return [...lines.values()].flatMap(line => line.match(/\d+ [a-z]+/g) ?? [])
}

const readOpenCounts = () => shown(document, "td[data-label='Of those open']").map(wholeCountsIn)

// A select's words can't be measured, so they're set out again in a box like it.
function showsItsChoice(select) {
  const [copy, style] = [document.createElement("div"), getComputedStyle(select)]
  for (const name of ["font", "whiteSpace", "boxSizing", "width", "height", "padding", "border"]) {
    copy.style[name] = style[name]
  }
  copy.textContent = select.selectedOptions[0].text
  document.body.append(copy)
  const [box, lines] = [boxOf(copy), linesIn(copy)]
  copy.remove()
  return lines.every(line => line.right <= box.right - parseFloat(style.paddingRight) && line.bottom <= box.bottom)
}

// The rules run along the cells' edges, so none crosses words that lie inside their cell.
function* faultsOfCell(cell) {
  const [box, lines] = [boxOf(cell), linesIn(cell)]
  if (cell.cellIndex > 0 && !labelOf(cell)) yield "has no label"
  if (lines.some(line => line.top < box.top || line.bottom > box.bottom)) yield "is crossed by a rule"
  if (lines.some(line => line.left < box.left || line.right > box.right + layoutUnit)) yield "is cut short"
  if (!shown(cell, "select").every(showsItsChoice)) yield "has its choice cut short"
}

function* faultsOfTable(table) {
  const [part, frame] = [table.closest("section"), table.parentElement]
  const isCutOff = frame.scrollWidth > frame.clientWidth || frame.scrollHeight > frame.clientHeight
  if (isCutOff || boxOf(table).right > boxOf(part).right) yield `${table.ariaLabel} is cut off`
  for (const cell of shown(table, "th, td")) {
    for (const fault of faultsOfCell(cell)) yield `${nameOf(cell)} ${fault}`
  }
}

function findFaults() {
  const [page, tables] = [document.documentElement, shown(document, "table")]
  const faults = tables.flatMap(table => [...faultsOfTable(table)])
  if (readOpenCounts().some(counts => counts.length != 3)) faults.push("a count is parted from its word")
  if (tables.length == 0) faults.push("there are no tables")
  if (shown(document, "section").some(part => boxOf(part).right > page.clientWidth)) faults.push("a part is too wide")
  if (matchMedia("screen").matches && page.scrollWidth > page.clientWidth) faults.push("the page scrolls sideways")
  return faults
}

// Looks down both sides of each of these parts in a picture of the whole page, for pixels that aren't ink.
async function findGapsInRules(parts, picture) {
  const image = await createImageBitmap(new Blob([Uint8Array.from(atob(picture), it => it.charCodeAt(0))]))
  const canvas = new OffscreenCanvas(image.width, image.height).getContext("2d")
  canvas.drawImage(image, 0, 0)
  return parts.flatMap(number => {
    const box = boxOf(document.getElementById(`part-${number}`))
    const [top, bottom] = [Math.ceil(box.top + scrollY), Math.floor(box.bottom + scrollY)]
    return Object.entries({ left: Math.round(box.left), right: Math.round(box.right) - 1 }).flatMap(([side, x]) => {
      const pixels = canvas.getImageData(x, top, 1, bottom - top).data
      const gaps = pixels.filter((red, at) => at % 4 == 0 && (red > 64 || pixels[at + 3] < 255)).length
      return gaps ? [`Part ${number}'s ${side} rule lacks ${gaps} of its ${bottom - top} pixels`] : []
    })
  })
}

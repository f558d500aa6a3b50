// Reads the ruled tables as they're drawn.

const shown = (within, selector) => [...within.querySelectorAll(selector)].filter(it => it.checkVisibility())
const boxOf = it => it.getBoundingClientRect()

// The heading that's over a cell, or else its own label, if that starts inside it.
function labelOf(cell) {
  const heading = cell.closest("table").rows[0].cells[cell.cellIndex]
  const [above, box] = [boxOf(heading), boxOf(cell)]
  if (above.height > 0 && above.left == box.left && above.right == box.right) return heading.textContent

  const label = getComputedStyle(cell, "::before")
  const start = parseFloat(getComputedStyle(cell).paddingLeft) + parseFloat(label.marginLeft)
  return label.display != "none" && start >= 0 && label.content.match(/^"(.+?)"/)?.[1] || null
}

// Each row's words, by their labels, leaving out its title or number.
function readRows(part) {
  const wordsOf = cell => cell.querySelector("select")?.selectedOptions[0].text ?? cell.innerText
  return shown(document, `${part} tbody tr`).map(row =>
    Object.fromEntries(shown(row, "td + td").map(cell => [labelOf(cell), wordsOf(cell)])))
}

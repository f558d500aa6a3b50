// Works the page's controls, which are known by their labels.

const nextFrame = () => new Promise(resolve => requestAnimationFrame(() => setTimeout(resolve)))

async function control(label) {
  const names = it => [it.ariaLabel, it.textContent, ...[...it.labels].map(own => own.firstChild.textContent)]
  for (const start = Date.now(); Date.now() - start < 30_000; await nextFrame()) {
    const found = [...document.querySelectorAll("button, input, select, textarea")]
      .find(it => it.checkVisibility() && names(it).some(name => name?.trim() == label))
    if (found) return found
  }
  throw Error(`There's no "${label}".`)
}

async function click(label) {
  (await control(label)).click()
  await nextFrame()
}

async function type(label, text) {
  const field = await control(label)
  field.focus()
  field.value = text
  for (const name of ["input", "change"]) field.dispatchEvent(new Event(name, { bubbles: true }))
  field.blur()
  await nextFrame()
}

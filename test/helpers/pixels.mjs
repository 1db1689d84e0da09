// Measures the page by its pixels, as it looks in a high-contrast theme.

export async function useTheme(page, scheme) {
  const features = Object.entries({
    "forced-colors": "active", "prefers-color-scheme": scheme, "prefers-reduced-motion": "reduce",
  }).map(([name, value]) => ({ name, value }))
  await page.send("Emulation.setEmulatedMedia", { features })

  // Every screen fits in this window.
  const window = { width: 1280, height: 1800, deviceScaleFactor: 1, mobile: false }
  await page.send("Emulation.setDeviceMetricsOverride", window)
}

// Takes a picture, and leaves the page `window.camera` to read it by.
async function photograph(page) {
  await page.run(() => {
    scrollTo(0, 0)
    for (const animation of document.getAnimations()) animation.finish()
  })
  const { data } = await page.send("Page.captureScreenshot", { optimizeForSpeed: true })
  await page.run(async data => {
    const png = Uint8Array.from(atob(data), letter => letter.charCodeAt(0))
    const picture = await createImageBitmap(new Blob([png]))
    const pen = new OffscreenCanvas(picture.width, picture.height).getContext("2d")
    pen.drawImage(picture, 0, 0)

    // These are WCAG's formulas.
    const linear = n => n <= 10 ? n / 255 / 12.92 : ((n / 255 + 0.055) / 1.055) ** 2.4
    const light = ([r, g, b]) => 0.2126 * linear(r) + 0.7152 * linear(g) + 0.0722 * linear(b)
    window.camera = {
      contrast: (a, b) => (Math.max(a, b) + 0.05) / (Math.min(a, b) + 0.05),
      lights({ x, y, width, height }) {
        const { data } = pen.getImageData(x, y, width, height)
        return Array.from({ length: data.length / 4 }, (_, i) => light(data.subarray(i * 4)))
      },
    }
  }, data)
}

// Each line of text inside a match, except on a disabled button, with the contrast between its
// commonest pixel and the one that's least like that.
export async function contrasts(page, selector) {
  await photograph(page)
  return page.run(selector => {
    const lines = []
    const walker = document.createTreeWalker(document.body, NodeFilter.SHOW_TEXT)
    for (let node; node = walker.nextNode();) {
      const parent = node.parentElement
      if (!node.data.trim() || !parent.closest(selector)) continue
      if (parent.closest("button:disabled, .sr-only")) continue
      const range = new Range()
      range.selectNode(node)
      for (const box of range.getClientRects()) if (box.width > 2) lines.push([node.data, box])
    }

    // A field's text isn't a node, so this looks inside its border and short of its arrow.
    for (const field of document.querySelectorAll("select, input")) {
      const { x, y, height } = field.getBoundingClientRect()
      const box = { x: x + 8, y: y + 8, width: 50, height: height - 16 }
      if (field.closest(selector)) lines.push([`the field with "${field.value}"`, box])
    }

    return lines.map(([text, box]) => {
      const counts = new Map()
      for (const light of camera.lights(box)) counts.set(light, (counts.get(light) ?? 0) + 1)
      const [paper] = [...counts].reduce((most, other) => other[1] > most[1] ? other : most)
      return { text, ratio: Math.max(...[...counts.keys()].map(ink => camera.contrast(ink, paper))) }
    })
  }, selector)
}

// Whether the first match looks plainly different once the attribute that marks it is taken away.
// That takes as many changed pixels as a line round it would have.
export async function isMarked(page, selector, attribute, unmarked) {
  await photograph(page)
  const marked = await page.run((selector, attribute, unmarked) => {
    const element = document.querySelector(selector), marked = element.getAttribute(attribute)
    const box = element.getBoundingClientRect()
    window.sample = { element, box, lights: camera.lights(box) }
    element.setAttribute(attribute, marked.replace(...unmarked))
    return marked
  }, selector, attribute, unmarked)
  await photograph(page)
  return page.run((attribute, marked) => {
    const { element, box, lights } = sample
    element.setAttribute(attribute, marked)
    const changed = camera.lights(box).filter((light, i) => camera.contrast(light, lights[i]) >= 3)
    return changed.length >= 2 * (box.width + box.height)
  }, attribute, marked)
}

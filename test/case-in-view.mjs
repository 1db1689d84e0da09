#!/usr/bin/env node
// At the foot of the storeroom, the picture and the case are in view in a window that's just tall
// enough, and have scrolled away in one that's a pixel shorter. This needs a scroll bar, which page
// tests don't have. Without one, a box at 1280 has a third column, and the page hardly scrolls.
import assert from "node:assert/strict"
import { saveOf, withPage } from "./helpers/chromium.mjs"

const scented = [53, 48, 30, 46, 17, 36]

// Some systems float their scroll bars over the page.
function addScrollBar() {
  const sheet = new CSSStyleSheet()
  sheet.replaceSync("html::-webkit-scrollbar { width: 15px }")
  document.adoptedStyleSheets = [sheet]
}

function placesFromFoot() {
  scrollTo({ top: 5000, behavior: "instant" })
  return ["#gallery", ".case"].map(selector => {
    const { top, bottom } = document.querySelector(selector).getBoundingClientRect()
    return top >= 0 && bottom <= innerHeight ? "in view" : bottom <= 0 ? "gone" : "cut off"
  })
}

await withPage([], async page => {
  for (const [width, leastHeight] of [[900, 561], [901, 740], [1280, 740]]) {
    for (const [height, place] of [[leastHeight, "in view"], [leastHeight - 1, "gone"]]) {
      const window = { width, height, deviceScaleFactor: 1, mobile: false }
      await page.send("Emulation.setDeviceMetricsOverride", window)
      await page.load(saveOf(scented, 2))
      await page.run(addScrollBar)
      const places = await page.run(placesFromFoot)
      assert.deepEqual(places, [place, place], `At ${width}×${height}, they're ${places.join(" and ")}`)
    }
  }
})

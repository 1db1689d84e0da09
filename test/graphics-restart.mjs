#!/usr/bin/env node
// When the browser's graphics restart, every picture comes back by itself.
import assert from "node:assert/strict"
import { becomesTrue, prodigy, saveOf, withPage } from "./helpers/chromium.mjs"

// These put canvases on a GPU that's drawn in software, and let it be restarted any number of times.
const flags = [
  "--enable-gpu", "--use-gl=angle", "--use-angle=swiftshader", "--enable-unsafe-swiftshader",
  "--ignore-gpu-blocklist", "--enable-gpu-rasterization", "--disable-gpu-process-crash-limit",
  "--force-prefers-reduced-motion",
]

// A thumbnail of each match. Reading a canvas's own pixels would move it off the GPU.
function thumbnails(selector) {
  return [...document.querySelectorAll(selector)].map(canvas => {
    const pen = new OffscreenCanvas(16, 16).getContext("2d", { willReadFrequently: true })
    pen.drawImage(canvas, 0, 0, 16, 16)
    return [...pen.getImageData(0, 0, 16, 16).data]
  })
}

const isBlank = thumbnail => thumbnail.every(value => value === 0)

async function restartGraphics(page) {
  await page.send("Page.captureScreenshot")
  await page.run(() => {
    window.wasLost = false
    document.addEventListener("contextlost", () => { window.wasLost = true }, { capture: true })
  })
  await page.sendToBrowser("Browser.crashGpuProcess")
  await page.waitFor(() => window.wasLost)
}

await withPage(flags, async page => {
  const savedGame = () => page.run(() => localStorage.getItem("game"))

  // `counts` says how many pictures of each kind this screen has, besides the large one.
  async function expectAllBack(screen, counts) {
    await page.run(async () => { for (let i = 0; i < 3; i++) await new Promise(requestAnimationFrame) })
    for (const [selector, count] of Object.entries(counts)) {
      assert.equal((await page.run(thumbnails, selector)).length, count)
    }

    const [game, before] = [await savedGame(), await page.run(thumbnails, "canvas")]
    assert.ok(!before.some(isBlank))
    await restartGraphics(page)
    let changed
    await becomesTrue(async () => {
      const after = await page.run(thumbnails, "canvas")
      changed = before.filter((thumbnail, i) => `${thumbnail}` !== `${after[i]}`).length
      return changed === 0
    })
    assert.equal(changed, 0, `${screen}: ${changed} of ${before.length} pictures aren't as they were`)
    assert.equal(await savedGame(), game)
  }

  await page.load(saveOf(prodigy))
  await expectAllBack("the storeroom", { ".case canvas": 6, "[role=tab] canvas": 8, ".object canvas": 8 })
  await page.click("button", "Open the doors")
  for (const time of ["first", "second"]) {
    await expectAllBack(`an opening, the ${time} time`, { ".guest > canvas": 3, ".gift canvas": 3 })
  }

  await page.load(saveOf(prodigy, 3, "finished"))
  await expectAllBack("the ending", { ".might-have-been canvas": 6 })
})

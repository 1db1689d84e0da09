#!/usr/bin/env node
// When the browser's graphics restart, every picture comes back by itself.
import assert from "node:assert/strict"
import { becomesTrue, prodigy, saveOf, withPage } from "./chromium.mjs"

// These put canvases on a GPU that's drawn in software, and let it be restarted any number of times.
const flags = [
  "--enable-gpu", "--use-gl=angle", "--use-angle=swiftshader", "--enable-unsafe-swiftshader",
  "--ignore-gpu-blocklist", "--enable-gpu-rasterization", "--disable-gpu-process-crash-limit",
  "--force-prefers-reduced-motion",
]

// Reading a canvas's own pixels would move it off the GPU, so this reads a copy.
function countBlank(selector) {
  return [...document.querySelectorAll(selector)].filter(canvas => {
    const pen = new OffscreenCanvas(16, 16).getContext("2d", { willReadFrequently: true })
    pen.drawImage(canvas, 0, 0, 16, 16)
    return pen.getImageData(0, 0, 16, 16).data.every(value => value === 0)
  }).length
}

async function restartGraphics(page) {
  await page.send("Page.captureScreenshot")
  await page.run(() => {
    window.wasLost = false
    document.addEventListener("contextlost", () => { window.wasLost = true }, { capture: true })
  })
  await page.sendToBrowser("Browser.crashGpuProcess")
  await page.waitFor(() => window.wasLost)
}

await withPage(flags, async page => {
  async function expectBack(selector, count) {
    assert.equal(await page.run(it => document.querySelectorAll(it).length, selector), count)
    await becomesTrue(async () => await page.run(countBlank, selector) === 0)
    assert.equal(await page.run(countBlank, selector), 0, `some of "${selector}" stayed blank`)
  }

  await page.load(saveOf(prodigy))
  await restartGraphics(page)
  await expectBack(".case canvas", 6)
  await expectBack("[role=tab] canvas", 8)
  await expectBack(".object canvas", 8)

  await page.click("button", "Open the doors")
  const game = await page.run(() => localStorage.getItem("game"))
  await restartGraphics(page)
  await expectBack(".guest > canvas", 3)
  await expectBack(".gift canvas", 3)
  assert.equal(await page.run(() => localStorage.getItem("game")), game)
})

#!/usr/bin/env node
// Back can bring a page out of the browser's cache, and it's then told that another tab may have
// moved. If none has, it keeps the moves that it couldn't save, but has nothing to undo.
import assert from "node:assert/strict"
import { saveOf, withPage } from "./helpers/chromium.mjs"

function fillStorage() {
  let filler = ""
  for (let size = 1 << 23; size >= 1; size >>= 1) {
    try {
      localStorage.setItem("filler", filler + "x".repeat(size))
      filler += "x".repeat(size)
    } catch (error) {
      if (error.name !== "QuotaExceededError") throw error
    }
  }
}

await withPage([], async page => {
  const savedCase = () => page.run(() => JSON.parse(localStorage.getItem("game")).curation.shown)

  await page.load(saveOf([53]))
  await page.run(fillStorage)
  await page.click(".object", "Cane, 1910")
  assert.deepEqual(await savedCase(), [53])

  await page.run(() => {
    window.isSamePage = true
    location.href = "/elsewhere"
  })
  await page.waitFor(() => location.pathname === "/elsewhere" && document.readyState === "complete")
  await page.run(() => {
    localStorage.removeItem("filler")
    setTimeout(() => history.back())
  })
  await page.waitFor(() => window.isSamePage)
  await page.waitFor(() => document.querySelector(".undo").disabled)

  await page.click(".object", "Door key, 1916")
  assert.deepEqual(await savedCase(), [53, 19, 15])
})

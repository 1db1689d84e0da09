#!/usr/bin/env node
// In a light or a dark high-contrast theme, text can be read, and what's chosen can be told apart.
import assert from "node:assert/strict"
import { saveOf, withPage } from "./chromium.mjs"
import { contrasts, isMarked, useTheme } from "./contrast.mjs"

const faults = []

await withPage([], async page => {
  for (const scheme of ["light", "dark"]) {
    await useTheme(page, scheme)

    async function expectReadable(screen, selector) {
      const lines = await contrasts(page, selector)
      assert.notEqual(lines.length, 0)
      for (const { text, ratio } of lines.filter(line => line.ratio < 4.5)) {
        faults.push(`${scheme}, ${screen}: "${text}" has a contrast of ${ratio.toFixed(1)}`)
      }
    }

    async function expectMarked(what, ...mark) {
      if (!await isMarked(page, ...mark)) faults.push(`${scheme}: ${what} isn't marked`)
    }

    // The empty purse is in the case, and the 1910s are noted as Fame.
    await page.load({ ...saveOf([36]), guesses: ["fame", ...Array(7).fill(null)] })
    await page.click(".carton", "1960s")
    await expectReadable("the purse and the notes", ".object[aria-pressed=true], .note")
    await page.click("button", "How visitors think")
    const prodigyRow = "tbody tr:has(.believed)"
    const labels = await page.run(row =>
      [...document.querySelectorAll(`${row} .beat`)].map(it => it.matches(".agrees")), prodigyRow)
    assert.deepEqual(labels.slice(0, 2), [true, false])
    await expectMarked("a label that agrees", `${prodigyRow} .agrees`, "class", ["agrees", ""])
  }
})

assert.deepEqual(faults, [])

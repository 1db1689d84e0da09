#!/usr/bin/env node
// In a light or a dark high-contrast theme, text can be read, and what's chosen can be told apart.
import assert from "node:assert/strict"
import { prodigy, saveOf, withPage } from "./helpers/chromium.mjs"
import { contrasts, isMarked, useTheme } from "./helpers/pixels.mjs"

const chosen = ["true", "false"]
const faults = []

await withPage([], async page => {
  for (const scheme of ["light", "dark"]) {
    await useTheme(page, scheme)

    async function expectReadable(screen, selector) {
      const lines = await contrasts(page, selector)
      assert.notEqual(lines.length, 0)
      for (const { text, ratio } of lines.filter(line => line.ratio < 4.5)) {
        faults.push(`${scheme}, ${screen}: "${text}" has a contrast of ${ratio.toFixed(1)}`)
      }
    }

    async function expectMarked(what, ...mark) {
      if (!await isMarked(page, ...mark)) faults.push(`${scheme}: ${what} isn't marked`)
    }

    // The empty purse is in the case, and the 1910s are noted as Fame.
    await page.load({ ...saveOf([36]), guesses: ["fame", ...Array(7).fill(null)] })
    await page.click(".carton", "1960s")
    await expectReadable("the purse and the notes", ".object[aria-pressed=true], .note")
    await page.click("button", "How visitors think")
    const prodigyRow = "tbody tr:has(.believed)"
    const labels = await page.run(row =>
      [...document.querySelectorAll(`${row} .beat`)].map(it => it.matches(".agrees")), prodigyRow)
    assert.deepEqual(labels.slice(0, 2), [true, false])
    await expectMarked("a label that agrees", `${prodigyRow} .agrees`, "class", ["agrees", ""])
    await expectReadable("the handbook", "dialog")

    // This has a note of each kind, a keepsake, an answer that's out of date, and a toast.
    await page.load({ ...saveOf(prodigy, 2), guesses: ["fame", ...Array(7).fill(null)] })
    await page.click("button", "Which story?")
    await page.click(".case li button", "1919")
    await page.click(".carton", "1940s")
    await page.click(".object:has(.giver)")
    await page.click(".object[aria-pressed=false]")
    for (let decade = 1910; decade < 1990; decade += 10) {
      await page.click(".carton", `${decade}s`)
      await expectReadable(`the ${decade}s`, decade === 1910 ? "body" : ".storeroom")
    }

    await page.click(".carton", "1960s")
    await expectMarked("the open box", "[aria-selected=true]", "aria-selected", chosen)
    await expectMarked("a chosen object", ".object[aria-pressed=true]", "aria-pressed", chosen)
    await page.click("button", "Another dancer")
    await expectReadable("another dancer", "dialog")

    await page.load("a save that can't be read")
    await expectReadable("a new game", "body")
    await page.load(saveOf(prodigy, 2, "opening"))
    await expectReadable("an opening", "body")
    await page.load(saveOf(prodigy, 3, "finished"))
    await expectReadable("the ending", "body")
    await expectMarked("the chosen decade", ".chapter[aria-pressed=true]", "aria-pressed", chosen)
    await page.click("button", "Show its shadow")
    await expectReadable("what might have been", ".might-have-been")
    await expectMarked("Show its shadow", ".might-have-been button", "aria-pressed", chosen)
  }
})

assert.ok(faults.length === 0, faults.join("\n"))

#!/usr/bin/env node
// A new game in high contrast, light and dark, read from its pixels as a player would read it.
import assert from "node:assert/strict"
import { launch, serve } from "./support/chromium.mjs"
import { contrast } from "./support/pixels.mjs"

const browser = launch(), url = await serve()

// The pixels of each element that matches.
async function looks(tab, selector) {
  const boxes = await tab.run(
    it => [...document.querySelectorAll(it)].map(match => match.getBoundingClientRect().toJSON()),
    selector,
  )

  return boxes.map(await tab.picture())
}

// Which of the marks are filled in, and stand out from the pixel just beside the first of them.
async function marked(tab, selector, leastShare) {
  const { left, top } = await tab.run(it => document.querySelector(it).getBoundingClientRect().toJSON(), selector)
  const [ground] = (await tab.picture())({ left: left - 2, right: left - 1, top, bottom: top + 1 })
  const shares = (await looks(tab, selector)).map(pixels => {
    return pixels.filter(it => contrast(it, ground) >= 3).length / pixels.length
  })

  return shares.map(it => it >= leastShare ? "●" : "○").join("")
}

for (const theme of ["light", "dark"]) {
  const tab = await browser.newTab()
  await tab.resize(1280, 1700)
  await tab.setColors(theme)
  await tab.visit(url)
  const expect = async (selector, leastShare, marks) => {
    assert.equal(await marked(tab, selector, leastShare), marks, `${theme}: ${selector}`)
  }

  assert.deepEqual((await tab.texts("tbody .name")).filter((_, row) => row % 4 === 0), ["Moon Cushion", "Orchard Star"])
  await expect("tbody tr:nth-of-type(5) .at-orchard .charm", 0.4, "○○●●")
  for (const part of ["tbody tr:nth-of-type(1)", ".strip", ".leaves"]) {
    await expect(`${part} .at-summit .charm`, 0.4, "●●○●")
  }

  await expect(".hearts span", 0.18, "●○○○○")
  await expect(".pips i", 0.6, "●●●●" + "○○○○" + "●●●●")
  for (const stop of ["orchard", "ferns", "meadow", "clouds", "summit"]) {
    const tufts = await looks(tab, `.halt.at-${stop} .tufts i`)
    const [ground] = (await looks(tab, `.halt.at-${stop} .tufts`))[0]
    const ink = tufts.map(pixels => pixels.filter(it => contrast(it, ground) >= 3).length)
    assert.ok(ink.every((it, plot) => it > 0 && (plot === 2 || it < ink[2])), `${theme}: ${stop} has ${ink}`)
  }

  // Inside its edges, a tag has just its letters and its paper.
  const box = await tab.run(() => document.querySelector("[aria-pressed=true] .tag").getBoundingClientRect().toJSON())
  const tag = (await tab.picture())({ left: box.left + 5, right: box.right - 5, top: box.top + 3, bottom: box.bottom - 3 })
  assert.ok(contrast(Math.min(...tag), Math.max(...tag)) >= 7, `${theme}: the selected plant's tag`)

  await tab.press("Family notes")
  await expect(".notebook .at-summit .charm", 0.4, "●●○●")
}

await browser.close()

#!/usr/bin/env node
// Whatever the page shows in its ordinary colors has to be as plain in high contrast. On each
// screen, this takes away each state that a view can give an element, and measures the change in
// the element's pixels. It also sees that all the words can be read, under the mouse too.
import assert from "node:assert/strict"
import { readFileSync, readdirSync } from "node:fs"
import { launch, serve } from "./support/chromium.mjs"
import { contrast } from "./support/pixels.mjs"

// The classes come from the views' source, so that a new one is tried without being listed here.
const views = readdirSync("site/src", { recursive: true }).filter(it => it.endsWith(".stet"))
const source = views.map(it => readFileSync(`site/src/${it}`, "utf8")).join("\n")
const classes = new Set([...source.matchAll(/ class\.([\w-]+)=/g)].map(it => `.${it[1]}`))
const states = [...classes, "[aria-pressed=true]", "[aria-current]", "[aria-disabled=true]", "[disabled]"]

async function chooseParents(tab) {
  await tab.run(() => document.querySelectorAll("dialog select").forEach((select, index) => {
    select.selectedIndex = index + 2
    for (const name of ["input", "change"]) select.dispatchEvent(new Event(name, { bubbles: true }))
  }))
}

// Each goes on from the one before.
const screens = {
  bed: tab => tab.press("Take a cutting", "Ride to Cloud Gate", "Plant in plot 1", "Wait a day"),
  menu: tab => tab.press("Cross with…"),
  pots: tab => tab.press("Ghost Velvet in plot 3", "Take a cutting", "Take a cutting", "Moon Cushion, pot 2"),
  notes: tab => tab.press("Family notes"),
  planner: tab => tab.press("Plan a cross").then(() => chooseParents(tab)),
}

// Runs in the page. A dialog is the only thing that counts while it's open.
function boxesWith(state) {
  const layer = document.querySelector("dialog") ?? document
  return [...layer.querySelectorAll(state)].filter(it => !it.closest("svg")).map(it => ({
    name: `${it.localName}.${[...it.classList].join(".")}`,
    box: it.getBoundingClientRect().toJSON(),
  }))
}

// Runs in the page, and leaves a function there that puts the state back.
function takeAway(state) {
  const attribute = state.startsWith(".") ? "class" : state.match(/[\w-]+/)[0]
  const before = [...document.querySelectorAll(state)].map(it => [it, it.getAttribute(attribute)])
  for (const [it] of before) attribute === "class" ? it.classList.remove(state.slice(1)) : it.removeAttribute(attribute)
  window.putBack = () => before.forEach(([it, value]) => it.setAttribute(attribute, value))
}

// How much each element that has a state would change without it.
async function changes(tab) {
  const found = [], withState = await tab.picture()
  for (const state of states) {
    const elements = await tab.run(boxesWith, state)
    if (elements.length === 0) continue
    await tab.run(takeAway, state)
    const without = await tab.picture()
    await tab.run(() => putBack())
    for (const { name, box } of elements) {
      const after = without(box)
      const change = withState(box).reduce((sum, it, at) => sum + Math.log(contrast(it, after[at])), 0)
      found.push({ what: `${state} on ${name}`, change })
    }
  }

  return found
}

// Runs in the page. These are the words that are in sight, apart from those of a disabled control.
function words() {
  const found = [], walker = document.createTreeWalker(document.body, NodeFilter.SHOW_TEXT)
  while (walker.nextNode()) {
    const { parentElement: parent, data: text } = walker.currentNode, range = new Range()
    range.selectNode(walker.currentNode)
    const box = range.getClientRects()[0]?.toJSON()
    if (!box || !text.trim() || parent.closest(":disabled, [aria-disabled=true]")) continue
    const isAt = y => document.elementFromPoint(box.left + box.width / 2, y) === parent
    if (isAt(box.top + 2) && isAt(box.bottom - 2)) found.push({ text, box })
  }

  return found
}

async function faintWords(tab) {
  const picture = await tab.picture()
  return (await tab.run(words)).filter(({ box }) => {
    const pixels = picture({ ...box, top: box.top + 1, bottom: box.bottom - 1 }).sort((a, b) => a - b)
    const paper = pixels[pixels.length >> 1]
    return !pixels.some(it => contrast(it, paper) >= 4.5)
  }).map(it => it.text)
}

async function hoverOverAll(tab, isHovering) {
  await tab.send("DOM.enable")
  await tab.send(isHovering ? "CSS.enable" : "CSS.disable")
  if (!isHovering) return
  const { root } = await tab.send("DOM.getDocument")
  const { nodeIds } = await tab.send("DOM.querySelectorAll", { nodeId: root.nodeId, selector: "button" })
  await Promise.all(nodeIds.map(nodeId => tab.send("CSS.forcePseudoState", { nodeId, forcedPseudoClasses: ["hover"] })))
}

const url = await serve(), faults = new Set(), tried = new Set()
await Promise.all([390, 1280].map(async width => {
  const browser = launch(), tab = await browser.newTab()
  await tab.resize(width, 1400)
  await tab.setColors("ordinary")
  await tab.visit(url)
  for (const [screen, stage] of Object.entries(screens)) {
    await stage(tab)
    // A notice would come or go between two pictures.
    await tab.run(() => document.querySelectorAll(".toast").forEach(it => it.style.visibility = "hidden"))
    await tab.setColors("ordinary")
    const ordinary = await changes(tab)
    for (const theme of ["light", "dark"]) {
      await tab.setColors(theme)
      for (const [index, { what, change }] of (await changes(tab)).entries()) {
        tried.add(what.split(" ")[0])
        if (change < 0.75 * ordinary[index].change) faults.add(`${theme}: ${what} is less plain`)
      }

      for (const isHovering of [true, false]) {
        await hoverOverAll(tab, isHovering)
        for (const text of await faintWords(tab)) faults.add(`${theme}: "${text}" is faint (${screen})`)
      }
    }
  }

  await browser.close()
}))

assert.deepEqual([...faults], [])
// The tram moves and a plant is drawn alike in any colors. Every other state has to have been met.
assert.deepEqual(states.filter(it => !tried.has(it)).sort(), [".cushion", ".frill", ".moving"])

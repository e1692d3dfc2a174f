#!/usr/bin/env node
// Plays the built page in Chromium, kills that, and sees what it opens on.
import assert from "node:assert/strict"
import { readFileSync } from "node:fs"
import { launch, newProfile, serve, sleep } from "./support/chromium.mjs"

const url = await serve()

async function open(profile) {
  const browser = launch(profile), tab = await browser.newTab()
  await tab.visit(url)
  return { browser, tab }
}

// What a crash took comes back a moment after the page opens.
async function expectToShow(tab, read, expected, why) {
  for (let tries = 0; tries < 100 && await read(tab) !== expected; tries++) await sleep(100)
  assert.equal(await read(tab), expected, why)
}

async function nineDays() {
  const profile = newProfile(), before = await open(profile)
  for (let day = 2; day <= 10; day++) {
    await before.tab.press("Wait a day")
    await sleep(1500)
  }

  await sleep(1500)
  await before.browser.kill()
  const { browser, tab } = await open(profile)
  await expectToShow(tab, async it => (await it.texts(".day"))[0], "Day 10")
  await browser.close()
}

// All that the page shows of the garden, whichever plant is selected.
async function garden(tab) {
  return (await tab.texts(".day, .sign .title, .plot .name, .window, tbody tr")).join(" | ")
}

async function rename(tab) {
  await tab.press("Family notes")
  await tab.run(() => document.querySelector("dialog input").focus())
  await tab.send("Input.insertText", { text: "Doily" })
  await tab.press("Rename", "Close")
}

// There's a move of each kind, and each goes on from the one before.
const moves = {
  plant: tab => tab.press("Plant in plot 5"),
  cutting: tab => tab.press("Moon Cushion, plot 1", "Take a cutting"),
  cross: tab => tab.press("Cross with…", "Ghost Velvet in plot 3"),
  weed: tab => tab.press("Weed this bed"),
  rename: tab => tab.press("Moon Cushion, pot 1").then(() => rename(tab)),
  compost: tab => tab.press("Doily, pot 1", "Compost"),
  ride: tab => tab.press("Ride to Summit"),
  newGame: tab => tab.press("New game", "Start over"),
}

// It starts from a save that an earlier version made, on day 3 with Morning Bell in pot 1. Two tabs
// take turns to move, and the browser is killed two seconds after each move.
async function everyKindOfMove() {
  const profile = newProfile(), earlier = await open(profile)
  const save = readFileSync("test/support/earlier_save.json", "utf8").trim()
  await earlier.tab.run(text => localStorage.setItem("garden", text), save)
  await earlier.browser.close()

  let { browser, tab } = await open(profile)
  assert.match(await garden(tab), /^Day 3 \| Cloud Gate \| Moon Cushion \| Ghost Velvet \| 1Morning Bell/)
  for (const [turn, [kind, move]] of Object.entries(moves).entries()) {
    const other = await browser.newTab(), before = await garden(tab)
    await other.visit(url)
    const [mover, watcher] = turn % 2 ? [tab, other] : [other, tab]
    await move(mover)
    await sleep(2000)
    const after = await garden(mover)
    assert.notEqual(after, before, `${kind} did nothing`)
    assert.equal(await garden(watcher), after, `the tabs disagree after ${kind}`)
    await browser.kill()
    ;({ browser, tab } = await open(profile))
    await expectToShow(tab, garden, after, `${kind} was lost`)
  }

  await browser.close()
}

await Promise.all([nineDays(), everyKindOfMove()])

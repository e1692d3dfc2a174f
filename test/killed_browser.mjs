#!/usr/bin/env node
// Plays the built page in Chromium, kills that, and sees what it opens on.
import assert from "node:assert/strict"
import { launch, newProfile, serve, sleep } from "./support/chromium.mjs"

const url = await serve()

async function open(profile) {
  const browser = launch(profile), tab = await browser.newTab()
  await tab.visit(url)
  return { browser, tab }
}

// What a crash took comes back a moment after the page opens.
async function expectToShow(tab, read, expected, why) {
  for (let tries = 0; tries < 100 && await read(tab) !== expected; tries++) await sleep(100)
  assert.equal(await read(tab), expected, why)
}

async function nineDays() {
  const profile = newProfile(), before = await open(profile)
  for (let day = 2; day <= 10; day++) {
    await before.tab.press("Wait a day")
    await sleep(1500)
  }

  await sleep(1500)
  await before.browser.kill()
  const { browser, tab } = await open(profile)
  await expectToShow(tab, async it => (await it.texts(".day"))[0], "Day 10")
  await browser.close()
}

await nineDays()

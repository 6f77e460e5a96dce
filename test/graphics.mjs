#!/usr/bin/env node
// Restarts Chromium's graphics process, as a driver's reset would. That wipes the canvas.
import assert from "node:assert/strict"
import { readFileSync } from "node:fs"
import { setTimeout as sleep } from "node:timers/promises"
import { runTests } from "./browser/chromium.mjs"
import { GameTab, opening } from "./browser/game.mjs"

// Only a canvas that the GPU draws is wiped, so this has one in software.
const flags = [
  "--use-angle=swiftshader",
  "--enable-unsafe-swiftshader",
  "--ignore-gpu-blocklist",
  "--enable-gpu-rasterization",
  "--disable-gpu-process-crash-limit",
]

const listen = tab => tab.send("Page.addScriptToEvaluateOnNewDocument", {
  source: readFileSync(new URL("sound/ear.js", import.meta.url), "utf8"),
})

async function photograph(tab) {
  const box = await tab.run(() => document.querySelector("canvas").getBoundingClientRect().toJSON())
  return (await tab.send("Page.captureScreenshot", { clip: { ...box, scale: 1 } })).data
}

// The dashes take a few frames to work out.
async function photographWhenStill(tab) {
  for (let last; ;) {
    for (let i = 0; i < 6; i++) await tab.untilDrawn()
    const picture = await photograph(tab)
    if (picture === last) return picture
    last = picture
  }
}

async function expectARestartToChangeNothing(tab) {
  const picture = await photographWhenStill(tab)
  const words = await tab.texts("main")
  await tab.run(() => hears(3))
  await tab.run(() => {
    window.isRestored = false
    document.querySelector("canvas").addEventListener("contextrestored", () => window.isRestored = true)
  })

  await tab.browser.send("Browser.crashGpuProcess")
  await tab.until(() => window.isRestored)
  await sleep(1000)
  assert(await photograph(tab) === picture, "the same picture comes back")
  assert.deepEqual(await tab.texts("main"), words)
  assert(!await tab.run(() => hears(1)), "nothing is heard")
}

await runTests({
  "the held dough comes back": browser => GameTab.play(browser, async tab => {
    await tab.toss(opening[0])
    await expectARestartToChangeNothing(tab)
    assert.equal(await tab.progress(), "Apple, Toss 2 of 5, 0.408 mm")
  }, listen),

  "the marked words and the tags come back": browser => GameTab.play(browser, async tab => {
    await tab.toss(...opening, [50, 23, 5, 45])
    await tab.untilMarked()
    await expectARestartToChangeNothing(tab)
    assert.deepEqual(await tab.texts(".total dd"), ["369"])
  }, listen),
}, flags)

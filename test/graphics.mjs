#!/usr/bin/env node
// Restarts Chromium's graphics process, as a driver's reset would. That wipes the canvas.
import assert from "node:assert/strict"
import { setTimeout as sleep } from "node:timers/promises"
import { runTests } from "./browser/chromium.mjs"
import { hears, listen } from "./browser/ear.mjs"
import { opening } from "./browser/game.mjs"
import { Visitor } from "./browser/visitor.mjs"

// Only a canvas that the GPU draws is wiped, so this has one in software.
const flags = [
  "--use-angle=swiftshader",
  "--enable-unsafe-swiftshader",
  "--ignore-gpu-blocklist",
  "--enable-gpu-rasterization",
  "--disable-gpu-process-crash-limit",
  "--window-size=500,700",
]

const photograph = tab => tab.run(() => document.querySelector("canvas").toDataURL())

// The dashes take a few frames to work out.
async function photographWhenStill(tab) {
  for (let last; ;) {
    for (let i = 0; i < 6; i++) await tab.untilDrawn()
    const picture = await photograph(tab)
    if (picture === last) return picture
    last = picture
  }
}

const crash = tab => tab.browser.send("Browser.crashGpuProcess")

async function expectARestartToChangeNothing(tab, restart = crash) {
  const picture = await photographWhenStill(tab)
  const words = await tab.texts("main")
  await hears(tab, 3)
  await tab.run(() => {
    window.isRestored = false
    document.querySelector("canvas").addEventListener("contextrestored", () => window.isRestored = true)
  })

  await restart(tab)
  await tab.until(() => window.isRestored)
  await sleep(1000)
  assert(await photograph(tab) === picture, "the same picture comes back")
  assert.deepEqual(await tab.texts("main"), words)
  assert(!await hears(tab, 1), "nothing is heard")
}

await runTests({
  "the held dough comes back": browser => Visitor.play(browser, async tab => {
    await tab.toss(opening[0])
    await expectARestartToChangeNothing(tab)
    assert.equal(await tab.progress(), "Apple, Toss 2 of 5, 0.408 mm")
  }, listen),

  "the marked words and the tags come back": browser => Visitor.play(browser, async tab => {
    await tab.toss(...opening, [50, 23, 5, 45])
    await tab.untilMarked()
    await expectARestartToChangeNothing(tab)
    assert.deepEqual(await tab.texts(".total dd"), ["369"])
  }, listen),

  "any picture comes back, however many restarts there are": browser => Visitor.play(browser, async tab => {
    await tab.toss([100, 100, 100, 90], [100, 100, 100, 90])
    await tab.run(() => document.querySelector(".gauge input").click())
    await expectARestartToChangeNothing(tab)
    await tab.throw([40, 45, 0, 90])
    await expectARestartToChangeNothing(tab)
  }, listen),

  "so does one that was in the back/forward cache": browser => Visitor.play(browser, async tab => {
    await expectARestartToChangeNothing(tab, async () => {
      await tab.leave()
      await crash(tab)
      await tab.go(-1)
    })
  }, listen),
}, flags)

#!/usr/bin/env node
// Goes Back and Forward between a tab's visits to the game, which Chromium keeps in its cache.
import assert from "node:assert/strict"
import { setTimeout as sleep } from "node:timers/promises"
import { runTests } from "./browser/chromium.mjs"
import { opening } from "./browser/game.mjs"
import { Visitor, otherSite, sameSite } from "./browser/visitor.mjs"

const afterOpening = "Apple, Toss 5 of 5, 0.408 mm, 0.276 mm, 0.194 mm, 0.134 mm"
const tornCheese = "0.384 mm, 41 patches torn"

const backHealsNoTear = (host, prepare) => browser => Visitor.play(browser, async tab => {
  await tab.click("Cheese")
  await tab.toss([100, 63, 36, 70])
  await tab.leaveAndReturn(host)
  await tab.toss([100, 100, 82, 70])
  await tab.backTwice()
  assert.equal(await tab.progress(), `Cheese, Toss 3 of 5, ${tornCheese}`)
  assert.deepEqual(await tab.texts(".weight dd"), ["320 g, 11 g of it torn"])

  await tab.toss([0, 0, 0, 90])
  await tab.forwardTwice()
  assert.equal(await tab.progress(), `Cheese, Toss 4 of 5, ${tornCheese}, 0.144 mm`)
  await tab.reload()
  assert.equal(await tab.progress(), `Cheese, Toss 4 of 5, ${tornCheese}, 0.144 mm`)
}, prepare)

// This stands in for a browser that drops no cached page.
const keepEveryPage = tab => tab.runBeforeEachPage(() => {
  BroadcastChannel.prototype.postMessage = () => {}
})

const refuseToStore = tab => tab.runBeforeEachPage(() => {
  Storage.prototype.setItem = () => { throw new DOMException("Full", "QuotaExceededError") }
})

await runTests({
  "Back gives back no toss, and heals no tear": backHealsNoTear(sameSite),
  "nor does it after a visit to another site": backHealsNoTear(otherSite),
  "nor if the tab came to the game from a page of its own site": backHealsNoTear(otherSite, tab => tab.leave(sameSite)),
  "nor in a browser that keeps the earlier visit": backHealsNoTear(sameSite, keepEveryPage),

  "a toss that was left in the air doesn't fly again": browser => Visitor.play(browser, async tab => {
    await tab.click("Cheese")
    await tab.toss([100, 63, 36, 70])
    await tab.throw([100, 100, 82, 70])
    await tab.leaveAndReturn()
    await tab.toss([0, 0, 0, 90])
    await tab.backTwice()
    assert.deepEqual(await tab.texts("#toss"), ["Toss"])
    assert.equal(await tab.progress(), `Cheese, Toss 4 of 5, ${tornCheese}, 0.144 mm`)
  }),

  "an earlier visit asks before it throws the tab's game away": browser => Visitor.play(browser, async tab => {
    await tab.leaveAndReturn()
    await tab.toss(...opening)
    await tab.backTwice()
    assert.equal(await tab.progress(), afterOpening)
    await tab.click("Cherry")
    await tab.click("Keep it")
    await tab.forwardTwice()
    await tab.reload()
    assert.equal(await tab.progress(), afterOpening)
    await tab.toss([50, 30, 5, 45])
    assert.deepEqual(await tab.texts(".total dd, .verdict .earned"), ["", "", "", "370"])
  }),

  "a game that was scored or thrown away doesn't come back": browser => Visitor.play(browser, async tab => {
    await tab.toss(...opening)
    await tab.leaveAndReturn()
    await tab.toss([50, 23, 5, 45])
    await tab.untilMarked()
    await tab.backTwice()
    assert.equal(await tab.progress(), "Apple, Toss 1 of 5")
    assert.equal((await tab.texts("#recipe-apple .earned")).length, 2)
    await tab.click("Best game")
    assert.deepEqual(await tab.texts(".best-score > :first-child"), ["Apple: 369 points"])

    await tab.toss([40, 45, 0, 90])
    await tab.leaveAndReturn()
    await tab.click("Start over")
    await tab.click("Throw it away")
    await tab.backTwice()
    assert.equal(await tab.progress(), "Apple, Toss 1 of 5")
  }),

  "an earlier visit that's kept does nothing while it waits to reload": browser => Visitor.play(browser, async tab => {
    await tab.toss(...opening)
    await tab.throw([50, 23, 5, 45])
    await tab.click("Start over")
    await tab.run(() => navigation.onnavigate = event => event.navigationType === "reload" && event.preventDefault())
    await tab.leaveAndReturn()
    await tab.click("Cheese")
    await tab.backTwice()
    await tab.run(() => window.speed = 30)
    await sleep(2000)
    assert.deepEqual(await tab.texts("#toss"), ["In the air…"])
    assert(await tab.run(() => [...document.querySelectorAll("main, dialog")].every(it => !it.checkVisibility())))
    await tab.reload()
    assert.equal(await tab.progress(), "Cheese, Toss 1 of 5")
  }, keepEveryPage),

  "with no other visit, the page comes back as it was": browser => Visitor.play(browser, async tab => {
    await tab.toss(...opening, [50, 23, 5, 45])
    const scored = await tab.progress()
    await tab.leaveAndGoBack(otherSite)
    assert.equal(await tab.progress(), scored)
  }),

  "a game that can't be stored lasts until another visit": browser => Visitor.play(browser, async tab => {
    await tab.toss(...opening)
    await tab.leaveAndGoBack()
    assert.equal(await tab.progress(), afterOpening)
    await tab.leaveAndReturn()
    await tab.backTwice()
    assert.equal(await tab.progress(), "Apple, Toss 1 of 5")
  }, refuseToStore),
})

#!/usr/bin/env node
// Plays the game, and listens to what Mute, Play from here and a reload do.
import assert from "node:assert/strict"
import { runTests } from "./browser/chromium.mjs"
import { hears, listen } from "./browser/ear.mjs"
import { GameTab } from "./browser/game.mjs"

// The fourth of these tears, and words score at the fifth, so they make every kind of sound.
const tearing = [85, 85, 85, 85, 25].map(spin => [40, spin, 0, 90])
const high = [100, 50, 0, 90], gentle = [40, 40, 0, 90]

const muteHere = tab => tab.click("Mute")

// A frame's writes to the storage reach the page just as another tab's do.
async function muteInAnotherTab(tab) {
  await tab.run(() => {
    const frame = document.body.appendChild(document.createElement("iframe"))
    frame.contentWindow.localStorage.setItem("muted", "true")
  })

  await tab.until(() => document.querySelector("[aria-label=Unmute]") !== null)
  await tab.run(() => document.querySelector("iframe").remove())
}

// Nobody listens until a toss is over, so every sound that it made is still playing then.
const silencesEachToss = mute => browser => GameTab.play(browser, async tab => {
  for (const [i, toss] of tearing.entries()) {
    await tab.toss(toss)
    if (i === 4) await tab.untilMarked()
    assert(await hears(tab, 0.125), `toss ${i + 1}: there's something to silence`)
    await mute(tab)
    assert(!await hears(tab, 0.125), `toss ${i + 1}: every sound stops at once`)
    await tab.click("Unmute")
    assert(!await hears(tab, 3), `toss ${i + 1}: Unmute brings none back`)
  }

  assert.deepEqual(await tab.texts(".advice [role=status]"), ["You lost 9 words to holes."])
  await tab.click("Start over")
  await tab.toss(gentle)
  assert(await hears(tab, 0.125), "the next game is heard")
}, listen)

await runTests({
  "Mute silences every sound of a game": silencesEachToss(muteHere),
  "so does Mute in another tab": silencesEachToss(muteInAnotherTab),

  "Mute in mid-air silences the rest of that toss": browser => GameTab.play(browser, async tab => {
    await tab.throw(high)
    assert(await hears(tab, 0.5), "a toss is heard")
    await tab.click("Mute")
    assert(!await hears(tab, 0.125), "the whoosh stops at once")
    await tab.letLand()
    assert(!await hears(tab, 3), "the rest of the toss and its landing are silent")
    await tab.click("Unmute")
    await tab.throw(high)
    assert(await hears(tab, 0.5), "the next toss is heard")
  }, listen),

  "Play from here is silent, even on a torn sheet": browser => GameTab.play(browser, async tab => {
    await tab.toss(...tearing)
    await tab.untilMarked()
    assert(await hears(tab, 3), "the game itself is heard")
    await tab.click("Start over")
    await tab.click("Best game")
    await tab.click("Play from here, toss 5")
    await tab.untilDrawn()
    assert.deepEqual(await tab.texts(".weight dd"), ["330 g, 12 g of it torn"])
    assert(!await hears(tab, 3), "its tosses aren't heard again")
  }, listen),

  "a reload is silent, even if it lands the last toss": browser => GameTab.play(browser, async tab => {
    await tab.toss(high, high)
    await tab.reload()
    assert.deepEqual(await tab.texts(".toss-count h2"), ["Toss 3 of 5"])
    assert(!await hears(tab, 3), "the earlier tosses aren't heard again")
    await tab.throw(gentle)
    assert(await hears(tab, 0.5), "a toss after a reload is heard")
    await tab.letLand()

    await tab.toss(gentle)
    await tab.throw([40, 25, 0, 90])
    await tab.reload()
    await tab.untilMarked()
    assert((await tab.texts(".verdict .earned")).length > 0, "some words scored, and so could chime")
    assert(!await hears(tab, 3), "a game that's scored as the page loads is silent")
  }, listen),
})

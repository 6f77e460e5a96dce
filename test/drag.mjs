#!/usr/bin/env node
// Drags the dough with each of the mouse's buttons. Stet's page tests have only the left one for
// that, and can't read the picture's caption.
import assert from "node:assert/strict"
import { runTests } from "./browser/chromium.mjs"
import { GameTab } from "./browser/game.mjs"

// This keeps the words that were last written on the canvas, which is where a caption goes.
const readCaptions = tab => tab.runBeforeEachPage(() => {
  const { fillText } = CanvasRenderingContext2D.prototype
  CanvasRenderingContext2D.prototype.fillText = function (text, ...rest) {
    window.caption = text
    fillText.call(this, text, ...rest)
  }
})

// The spot is in the picture's units, in which it's 1000 by 750.
async function mouse(tab, type, button, [x, y]) {
  const box = await tab.run(() => document.querySelector("canvas").getBoundingClientRect().toJSON())
  const scale = box.width / 1000
  await tab.send("Input.dispatchMouseEvent", { type, button, x: box.x + x * scale, y: box.y + y * scale })
  await tab.untilDrawn()
}

const middle = [500, 375], fullLiftAndHalfSpin = [370, 100]

async function windUp(tab, button) {
  await mouse(tab, "mousePressed", button, middle)
  await mouse(tab, "mouseMoved", button, fullLiftAndHalfSpin)
}

await runTests({
  "only the left button drags, and a caption says what it will toss": browser => GameTab.play(browser, async tab => {
    await windUp(tab, "right")
    await mouse(tab, "mouseReleased", "right", fullLiftAndHalfSpin)
    assert.equal(await tab.progress(), "Apple, Toss 1 of 5")
    assert.deepEqual(await tab.texts(".slider .number"), ["40%", "45%", "0%", "center"])

    await windUp(tab, "left")
    assert.equal(await tab.run(() => window.caption), "Lift 100%, spin 50%. Let go to toss.")
    await mouse(tab, "mouseReleased", "left", fullLiftAndHalfSpin)
    await tab.letLand()
    assert.equal(await tab.progress(), "Apple, Toss 2 of 5, 0.522 mm")
  }, readCaptions),
}, ["--disable-gpu", "--window-size=1280,900"])

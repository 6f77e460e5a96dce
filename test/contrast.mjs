#!/usr/bin/env node
// Measures the contrast of the page's words in high-contrast themes, which Stet's page tests can't set.
import assert from "node:assert/strict"
import { runTests } from "./browser/chromium.mjs"
import { GameTab, opening } from "./browser/game.mjs"

const leastContrast = 4.5

const inTheme = (forcedColors, scheme) => async tab => {
  await tab.send("Emulation.setDeviceMetricsOverride", { width: 1280, height: 1000, deviceScaleFactor: 2, mobile: false })
  await tab.send("Emulation.setEmulatedMedia", {
    features: [{ name: "forced-colors", value: forcedColors }, { name: "prefers-color-scheme", value: scheme }],
  })
}

// This runs in the page. It goes by a picture of the screen, since what's behind a word may not be
// its element's. The commonest color in a text's box is its ground, and the furthest from that its ink.
async function measureContrasts(selector, screenshot) {
  const image = await createImageBitmap(new Blob([Uint8Array.from(atob(screenshot), it => it.charCodeAt())]))
  const pen = new OffscreenCanvas(image.width, image.height).getContext("2d")
  pen.drawImage(image, 0, 0)
  const linear = level => level <= 10 ? level / 255 / 12.92 : ((level / 255 + 0.055) / 1.055) ** 2.4
  const luminance = ([r, g, b]) => 0.2126 * linear(r) + 0.7152 * linear(g) + 0.0722 * linear(b)

  const found = []
  const texts = document.createTreeWalker(document.body, NodeFilter.SHOW_TEXT)
  for (let text; text = texts.nextNode();) {
    const range = new Range()
    range.selectNode(text)
    const box = range.getClientRects()[0]
    if (!box || !/\w/.test(text.data) || !text.parentElement.matches(selector)) continue

    const { data } = pen.getImageData(...[box.x, box.y, box.width, box.height].map(it => it * devicePixelRatio))
    const counts = new Map()
    for (let i = 0; i < data.length; i += 4) {
      const light = luminance(data.subarray(i)) + 0.05
      counts.set(light, (counts.get(light) ?? 0) + 1)
    }

    const [ground] = [...counts].sort((a, b) => b[1] - a[1])[0]
    found.push([text.data, Math.max(...[...counts.keys()].map(ink => Math.max(ink / ground, ground / ink)))])
  }

  return found
}

async function expectReadable(tab, selector, someTexts) {
  await tab.untilDrawn()
  await tab.until(() => document.getAnimations().length === 0)
  const { data } = await tab.send("Page.captureScreenshot")
  const found = await tab.run(measureContrasts, selector, data)
  assert.deepEqual(someTexts.filter(text => !found.some(([seen]) => seen === text)), [])
  assert.deepEqual(found.filter(([, contrast]) => contrast < leastContrast), [])
}

const gaugeIsReadable = scheme => browser => GameTab.play(browser, async tab => {
  await tab.toss(opening[0])
  const posted = ["Tears", "under 0.10 mm", "Readable", "under 0.30 mm", "Too thick", "Fragile", ", but it scores"]
  await expectReadable(tab, ".gauge *", posted)
}, inTheme("active", scheme))

// The tosses tear the dough, and lose words in each of the three ways.
const everyWordIsReadable = scheme => browser => GameTab.play(browser, async tab => {
  const shown = "main :not(.sr-only)"
  await tab.toss([100, 100, 100, 90], [100, 100, 100, 90])
  await expectReadable(tab, shown, ["Oma", "Toss", "Lift", " of it torn"])
  for (const [open, close] of [["Start over", "Keep it"], ["How to play", "To the kitchen"]]) {
    await tab.click(open)
    await expectReadable(tab, "dialog *", [close])
    await tab.click(close)
  }

  await tab.toss([0, 0, 0, 90], [0, 0, 0, 90], [0, 0, 0, 90])
  await tab.untilMarked()
  await tab.click("Best game")
  await expectReadable(tab, shown, ["hole", "bare", "thick", "New best game", "Try again", "Play from here"])
}, inTheme("active", scheme))

const gaugeHasItsOwnColors = scheme => browser => GameTab.play(browser, async tab => {
  const styles = await tab.run(() => [".tears", ".readable"].map(zone => {
    const { fill, stroke } = getComputedStyle(document.querySelector(zone))
    return `${fill} ${stroke}`
  }))

  assert.deepEqual(styles, ["rgb(248, 221, 212) none", "rgb(231, 242, 220) none"])
  await expectReadable(tab, ".gauge *", ["Tears"])
}, inTheme("none", scheme))

await runTests({
  "the gauge can be read in a dark contrast theme": gaugeIsReadable("dark"),
  "the gauge can be read in a light contrast theme": gaugeIsReadable("light"),
  "every word of every screen can be read in a dark contrast theme": everyWordIsReadable("dark"),
  "every word of every screen can be read in a light contrast theme": everyWordIsReadable("light"),
  "with no contrast theme, the gauge has its own colors": gaugeHasItsOwnColors("light"),
  "and so it has on a dark device": gaugeHasItsOwnColors("dark"),
})

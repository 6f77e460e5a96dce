#!/usr/bin/env node
// A tab has one game, however the player comes back to it. This draws what they do and how they
// leave, and compares the page with a plain model of that game. SEED and ROUNDS draw other cases.
import assert from "node:assert/strict"
import { runTests } from "./browser/chromium.mjs"
import { Visitor, otherSite, sameSite } from "./browser/visitor.mjs"

const firstAim = [40, 45, 0, 90]
const rounds = +(process.env.ROUNDS ?? 8)

// Chromium caches six pages, which is three visits and the pages between them.
const mostVisits = 3

function drawing(seed) {
  let state = seed
  return count => (state = state * 48271 % 2147483647) % count
}

const look = async tab => ({
  heading: await tab.texts(".recipes [aria-pressed=true], .toss-count h2, dialog"),
  settings: await tab.texts(".notebook td:nth-child(n + 2):nth-child(-n + 5)"),
  outcomes: await tab.texts(".notebook td:nth-child(6)"),
  sliders: await tab.run(() => [...document.querySelectorAll(".slider input")].map(it => +it.value)),
})

async function wander(tab, below, story) {
  // This is all that the model knows: the game, and which of the tab's visits is showing.
  let recipe = "Apple", tosses = [], visit = 0, visits = 1

  const anyToss = () => [below(101), below(101), 1 + below(100), below(360)]
  const isHalfPlayed = () => 0 < tosses.length && tosses.length < 5

  async function take(choices) {
    const step = choices[below(choices.length)]
    story.push(step.name)
    await step()
  }

  async function startOver() {
    const chosen = ["Apple", "Cheese", "Cherry"][below(3)]
    await tab.click(chosen === recipe ? "Start over" : chosen)
    if (isHalfPlayed()) await tab.click("Throw it away")
    recipe = chosen
    tosses = []
  }

  async function throwUp() {
    if (tosses.length === 5) await startOver()
    tosses.push(anyToss())
    await tab.throw(tosses.at(-1))
  }

  async function toss() {
    await throwUp()
    await tab.letLand()
  }

  async function playToTheLastToss() { while (tosses.length !== 4) await toss() }
  async function aim() { if (tosses.length < 5) await tab.aim(anyToss()) }
  async function leaveAQuestionOpen() { if (isHalfPlayed()) await tab.click("Start over") }

  async function returnByAddress() {
    await tab.leaveAndReturn(below(2) ? sameSite : otherSite)
    visits = ++visit + 1
  }

  async function back() { await tab.backTwice(); visit-- }
  async function forward() { await tab.forwardTwice(); visit++ }

  // The browser's menu of its history skips the page in between.
  async function jump() {
    const to = (visit + 1 + below(visits - 1)) % visits
    await tab.go(2 * (to - visit))
    await tab.untilDrawn()
    visit = to
  }

  async function reload() { await tab.reload() }

  for (let round = 0; round < rounds; round++) {
    for (let left = below(3); left > 0; left--) await take([toss, toss, playToTheLastToss, startOver])
    await take([throwUp, throwUp, toss, aim, leaveAQuestionOpen])

    const before = await look(tab)
    const isLastInTheAir = tosses.length === 5 && before.outcomes.length === 4
    await take([
      reload,
      ...visit + 1 < mostVisits ? [returnByAddress, returnByAddress] : [],
      ...visit > 0 ? [back, back, back] : [],
      ...visit + 1 < visits ? [forward, forward, forward] : [],
      ...visits > 1 ? [jump, jump] : [],
    ])

    if (tosses.length === 5 && !isLastInTheAir) tosses = []
    const seen = await look(tab)
    assert.deepEqual(seen, {
      heading: isLastInTheAir ? [recipe] : [recipe, `Toss ${tosses.length + 1} of 5`],
      settings: tosses.flatMap(([lift, spin, reach, side]) => [`${lift}%`, `${spin}%`, `${reach}%`, `${side}°`]),
      // A toss that was in the air had no outcome yet.
      outcomes: tosses.map((_, i) => before.outcomes[i] ?? seen.outcomes[i]),
      sliders: isLastInTheAir ? [] : tosses.at(-1) ?? firstAim,
    })
  }
}

const oneGame = (seed, prepare) => async browser => {
  const story = []
  await Visitor.play(browser, tab => wander(tab, drawing(seed), story), prepare).catch(error => {
    console.error(`after: ${story.join(", ")}`)
    throw error
  })
}

const seed = +(process.env.SEED ?? 11)
await runTests({
  "a new tab has one game": oneGame(seed),
  "so does one that came from a page of the game's site": oneGame(seed + 1, tab => tab.leave(sameSite)),
})

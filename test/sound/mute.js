// Plays the game, and listens to what Mute does. mute.py runs this.
const failures = []

function expect(isTrue, rule) { if (!isTrue) failures.push(`failed: ${rule}`) }

const pause = () => new Promise(resolve => setTimeout(resolve, 20))
const labeled = label => document.querySelector(`[aria-label="${label}"]`)

async function untilShown(text) {
  while (!document.body?.textContent.includes(text)) await pause()
}

async function click(element) {
  element.click()
  await pause()
}

async function toss(lift, spin) {
  for (const [label, value] of [["Lift", lift], ["Spin", spin]]) {
    labeled(label).value = value
    labeled(label).dispatchEvent(new Event("input", { bubbles: true }))
    await pause()
  }

  await click(document.querySelector("#toss"))
}

async function muteHalfASecondIntoAToss() {
  await toss(100, 50)
  expect(await hears(0.5), "a toss is heard")
  await click(labeled("Mute"))
  expect(!await hears(0.125), "the whoosh stops at once")
  await untilShown("Toss 2 of 5")
  expect(!await hears(3), "the rest of the toss and its landing are silent")
  await click(labeled("Unmute"))
  await toss(100, 50)
  expect(await hears(0.5), "the next toss is heard")
}

async function run() {
  await untilShown("Toss 1 of 5")
  await muteHalfASecondIntoAToss()
}

run()
  .catch(error => failures.push(error.stack))
  .then(() => fetch("/", { method: "POST", body: failures.join("\n") || "passed" }))

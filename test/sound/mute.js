// Plays the game, and listens to what Mute and a reload do. mute.py runs this.
const failures = []

function expect(isTrue, rule) { if (!isTrue) failures.push(`failed: ${rule}`) }

const pause = () => new Promise(resolve => setTimeout(resolve, 20))
const labeled = label => document.querySelector(`[aria-label="${label}"]`)
const named = text => [...document.querySelectorAll("button")].find(it => it.textContent === text)

async function untilShown(text) {
  while (!document.body?.textContent.includes(text)) await pause()
}

async function click(element) {
  element.click()
  await pause()
}

async function toss(lift, spin) {
  for (const [label, value] of [["Lift", lift], ["Spin", spin]]) {
    labeled(label).value = value
    labeled(label).dispatchEvent(new Event("input", { bubbles: true }))
    await pause()
  }

  await click(document.querySelector("#toss"))
}

async function muteHalfASecondIntoAToss() {
  await toss(100, 50)
  expect(await hears(0.5), "a toss is heard")
  await click(labeled("Mute"))
  expect(!await hears(0.125), "the whoosh stops at once")
  await untilShown("Toss 2 of 5")
  expect(!await hears(3), "the rest of the toss and its landing are silent")
  await click(labeled("Unmute"))
  await toss(100, 50)
  expect(await hears(0.5), "the next toss is heard")
}

// A frame's writes to the storage reach the page just as another tab's do.
async function muteInAnotherTab() {
  const frame = document.body.appendChild(document.createElement("iframe"))
  frame.contentWindow.localStorage.setItem("muted", "true")
  while (!labeled("Unmute")) await pause()
  frame.remove()
}

// This game tears at the fourth toss, and words score at the fifth. Nobody listens until a toss is
// over, so every sound that it made is still playing then.
async function muteAfterEachTossOfAGame(way, mute) {
  for (const [i, spin] of [85, 85, 85, 85, 25].entries()) {
    await toss(40, spin)
    await untilShown(i < 4 ? `Toss ${i + 2} of 5` : "You lost 9 words to holes.")
    while (document.querySelector(".results button:disabled")) await pause()
    const when = `toss ${i + 1}, muted ${way}`
    expect(await hears(0.125), `${when}: there's something to silence`)
    await mute()
    expect(!await hears(0.125), `${when}: every sound stops at once`)
    await click(labeled("Unmute"))
    expect(!await hears(3), `${when}: Unmute brings none back`)
  }

  await click(labeled("Start over"))
}

// The best game is the one above, whose fourth toss tears.
async function playOnFromATornSheet() {
  await click(named("Best game"))
  await click(labeled("Play from here, toss 5"))
  await untilShown("12 g of it torn")
  expect(!await hears(3), "Play from here is silent")
  await click(labeled("Start over"))
  await click(named("Throw it away"))
}

// These are the parts of the test that come after each reload.
const afterReload = {
  async halfPlayed() {
    await untilShown("Toss 3 of 5")
    expect(!await hears(3), "the earlier tosses aren't heard again")
    await toss(40, 40)
    expect(await hears(0.5), "a toss after a reload is heard")
    await untilShown("Toss 4 of 5")
    await toss(40, 40)
    await untilShown("Toss 5 of 5")
    await toss(40, 25)
    await reloadThen("lastTossInTheAir")
  },

  async lastTossInTheAir() {
    await untilShown("Try again")
    while (document.querySelector(".results button:disabled")) await pause()
    expect(document.querySelector(".verdict .earned"), "some words scored, and so could chime")
    expect(!await hears(3), "a game that's scored as the page loads is silent")
  },
}

// This never returns. The page that loads carries on with the test, and reports the failures.
function reloadThen(part) {
  sessionStorage.setItem("test", JSON.stringify({ part, failures }))
  location.reload()
  return new Promise(() => {})
}

async function run() {
  const earlier = JSON.parse(sessionStorage.getItem("test"))
  if (earlier) {
    failures.push(...earlier.failures)
    return afterReload[earlier.part]()
  }

  await untilShown("Toss 1 of 5")
  await muteAfterEachTossOfAGame("here", () => click(labeled("Mute")))
  await muteAfterEachTossOfAGame("in another tab", muteInAnotherTab)
  await playOnFromATornSheet()
  await muteHalfASecondIntoAToss()
  await untilShown("Toss 3 of 5")
  await reloadThen("halfPlayed")
}

run()
  .catch(error => failures.push(error.stack))
  .then(() => fetch("/", { method: "POST", body: failures.join("\n") || "passed" }))

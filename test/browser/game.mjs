// What a player does and sees, for the scripts that drive Chromium.
import { Tab } from "./chromium.mjs"

// A toss is [lift, spin, grip off center, grip side].
export const opening = [[80, 60, 45, 55], [100, 55, 85, 290], [45, 70, 80, 220], [70, 65, 55, 165]]

// The page's frames are told that time passes this many times faster, so that a flight is quick. At
// 0, the dough stays in the air however slow the machine is.
function controlFrames() {
  const request = requestAnimationFrame
  let real = 0, told = 0
  window.speed = 30
  window.requestAnimationFrame = then => request(now => {
    told += (now - real) * window.speed
    real = now
    then(told)
  })
}

export class GameTab extends Tab {
  // `prepare` sets the tab up before its first page.
  static async play(browser, steps, prepare = async () => {}) {
    const tab = await this.open(browser)
    try {
      await tab.runBeforeEachPage(controlFrames)
      await prepare(tab)
      await tab.visitGame()
      await steps(tab)
    } finally {
      await tab.close()
    }
  }

  async visitGame() {
    await this.navigate("Page.navigate", { url: `http://127.0.0.1:${this.browser.port}/` })
    await this.untilDrawn()
  }

  async reload() {
    await this.navigate("Page.reload")
    await this.untilDrawn()
  }

  async untilDrawn() {
    await this.until(() => document.querySelector("canvas") !== null)
    await this.run(() => new Promise(done => requestAnimationFrame(() => requestAnimationFrame(done))))
  }

  texts(selector) {
    return this.run(selector => [...document.querySelectorAll(selector)].map(it => it.textContent), selector)
  }

  async click(label) {
    await this.run(label => {
      const buttons = [...document.querySelectorAll("button")]
      buttons.find(it => (it.ariaLabel ?? it.textContent) === label).click()
    }, label)
  }

  async aim(toss) {
    for (const [i, value] of toss.entries()) {
      await this.run((i, value) => {
        const slider = document.querySelectorAll(".slider input")[i]
        slider.value = value
        slider.dispatchEvent(new Event("input", { bubbles: true }))
      }, i, value)
    }
  }

  // The dough stays in the air until `letLand`.
  async throw(toss) {
    await this.aim(toss)
    await this.run(() => {
      window.speed = 0
      document.querySelector("#toss").click()
    })

    await this.until(() => document.querySelector("#toss").textContent === "In the air…")
  }

  async letLand() {
    await this.run(() => window.speed = 30)
    await this.until(() => document.querySelector("#toss")?.textContent !== "In the air…")
  }

  async toss(...tosses) {
    for (const toss of tosses) {
      await this.throw(toss)
      await this.letLand()
    }
  }

  untilMarked() { return this.until(() => document.querySelector(".results button:enabled") !== null) }

  // Returns the recipe, the toss or the score, and the lines' outcomes, as in "Apple, Toss 2 of 5, 0.408 mm".
  async progress() {
    const parts = ".recipes [aria-pressed=true], .toss-count h2, .total dd, .notebook td:nth-child(6)"
    return (await this.texts(parts)).join(", ")
  }
}

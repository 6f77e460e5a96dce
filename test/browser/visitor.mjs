// A player who goes to other pages in the game's tab, and comes back.
import assert from "node:assert/strict"
import { GameTab } from "./game.mjs"

// Chromium shows the first in the game's own process, and the second in another.
export const sameSite = "127.0.0.1", otherSite = "localhost"

export class Visitor extends GameTab {
  async leave(host = sameSite) {
    await this.navigate("Page.navigate", { url: `http://${host}:${this.browser.port}/elsewhere.html` })
    await this.run(() => window.wasSeen = true)
  }

  async leaveAndReturn(host) {
    await this.leave(host)
    await this.visitGame()
  }

  async leaveAndGoBack(host) {
    await this.leave(host)
    await this.go(-1)
    await this.untilDrawn()
  }

  async goTwice(step) {
    await this.go(step)
    assert(await this.run(() => window.wasSeen), "the browser's cache is on")
    await this.go(step)
    await this.untilDrawn()
  }

  backTwice() { return this.goTwice(-1) }
  forwardTwice() { return this.goTwice(1) }
}

// Drives the built page in Chromium, by its DevTools protocol. It's for what Stet's page tests
// don't have, such as the back/forward cache.
import { spawn, spawnSync } from "node:child_process"
import { once } from "node:events"
import { mkdtempSync, readFileSync, rmSync } from "node:fs"
import { createServer } from "node:http"
import { tmpdir } from "node:os"
import { extname, join } from "node:path"
import { setTimeout as sleep } from "node:timers/promises"

const kinds = { ".html": "text/html", ".js": "text/javascript", ".svg": "image/svg+xml" }

async function serveSite() {
  const server = createServer((request, response) => {
    const path = request.url === "/" ? "/index.html" : request.url
    try {
      const body = path === "/elsewhere.html" ? "Elsewhere" : readFileSync(join(process.env.SITE, path))
      response.writeHead(200, { "Content-Type": kinds[extname(path)] }).end(body)
    } catch {
      response.writeHead(404).end()
    }
  })

  await once(server.listen(0, "127.0.0.1"), "listening")
  server.unref()
  return server.address().port
}

// Returns a function that sends a command, and gives its answer.
function startChromium(flags) {
  const names = [process.env.CHROME, process.env.CHROME_PATH, "chromium", "google-chrome"]
  const name = names.find(name => name && !spawnSync(name, ["--version"]).error)
  if (!name) throw new Error("This needs Chromium, on PATH or in CHROME_PATH.")

  const profile = mkdtempSync(join(tmpdir(), "strudel-"))
  const always = ["--headless", "--no-sandbox", "--disable-background-networking", "--remote-debugging-pipe"]
  const child = spawn(name, [...always, ...flags, `--user-data-dir=${profile}`], {
    stdio: ["ignore", "ignore", "ignore", "pipe", "pipe"],
    detached: true,
  })

  process.on("exit", () => {
    process.kill(-child.pid, "SIGKILL")
    rmSync(profile, { recursive: true, maxRetries: 10 })
  })

  const waiting = new Map()
  let unread = "", lastId = 0
  child.stdio[4].setEncoding("utf8").on("data", chunk => {
    const messages = (unread + chunk).split("\0")
    unread = messages.pop()
    for (const reply of messages.map(text => JSON.parse(text))) waiting.get(reply.id)?.(reply)
  })

  return (method, params = {}, sessionId) => new Promise((resolve, reject) => {
    waiting.set(++lastId, ({ result, error }) => error ? reject(new Error(`${method}: ${error.message}`)) : resolve(result))
    child.stdio[3].write(JSON.stringify({ id: lastId, method, params, sessionId }) + "\0")
  })
}

export class Tab {
  // Each tab has storage of its own, with nothing in it.
  static async open(browser) {
    const context = await browser.send("Target.createBrowserContext")
    const { targetId } = await browser.send("Target.createTarget", { url: "about:blank", ...context })
    const { sessionId } = await browser.send("Target.attachToTarget", { targetId, flatten: true })
    const tab = Object.assign(new this(), {
      browser,
      send: (method, params) => browser.send(method, params, sessionId),
      close: () => browser.send("Target.disposeBrowserContext", context),
    })

    await tab.send("Page.enable")
    return tab
  }

  // These three run a function in the page, so it can't use this script's variables.
  async run(code, ...args) {
    const expression = `(${code})(...${JSON.stringify(args)})`
    const reply = await this.send("Runtime.evaluate", { expression, awaitPromise: true, returnByValue: true, userGesture: true })
    if (reply.exceptionDetails) throw new Error(reply.exceptionDetails.exception.description)
    return reply.result.value
  }

  // The code may fail at first, while a page loads.
  async until(code, ...args) {
    const deadline = Date.now() + 60_000
    while (!await this.run(code, ...args).catch(() => false)) {
      if (Date.now() > deadline) throw new Error(`This never came true: ${code} ${args}`)
      await sleep(20)
    }
  }

  runBeforeEachPage(code) {
    return this.send("Page.addScriptToEvaluateOnNewDocument", { source: `(${code})()` })
  }

  // Takes a step that leads to another page, and waits until that's shown.
  async navigate(method, params) {
    await this.run(() => {
      window.isLeaving = true
      addEventListener("pageshow", () => window.isLeaving = false)
    })

    await this.send(method, params)
    await this.until(() => !window.isLeaving && document.readyState === "complete")
  }

  // -1 is Back, and 1 is Forward.
  async go(step) {
    const { currentIndex, entries } = await this.send("Page.getNavigationHistory")
    await this.navigate("Page.navigateToHistoryEntry", { entryId: entries[currentIndex + step].id })
  }
}

// Runs each test in turn, and then ends the script.
export async function runTests(tests, flags = ["--disable-gpu"]) {
  const browser = { port: await serveSite(), send: startChromium(flags) }
  setTimeout(() => { throw new Error("The tests never ended.") }, 600_000)
  for (const [title, test] of Object.entries(tests)) {
    try {
      await test(browser)
    } catch (error) {
      console.error(`failed: ${title}\n${error.stack}\n`)
      process.exitCode = 1
    }
  }

  process.exit()
}

// Plays the built site in Chromium, for what a page test can't set up: the back/forward cache, the
// browser's font size, and a right click at a chosen point.
import { spawn } from "node:child_process"
import { once } from "node:events"
import { mkdtempSync, readFile, rmSync } from "node:fs"
import { createServer } from "node:http"
import { tmpdir } from "node:os"
import { extname, join } from "node:path"
import { after } from "node:test"
import { setTimeout as sleep } from "node:timers/promises"

const shift = 8
const types = { ".html": "text/html", ".js": "text/javascript", ".svg": "image/svg+xml" }

const server = createServer((request, response) => {
  const { pathname } = new URL(request.url, "http://site")
  const file = join(process.env.SITE, pathname == "/" ? "index.html" : pathname)
  readFile(file, (error, body) => {
    response.writeHead(error ? 404 : 200, { "content-type": types[extname(file)] ?? "text/plain" })
    response.end(body)
  })
}).listen(0, "127.0.0.1")
await once(server, "listening")

const profile = mkdtempSync(join(tmpdir(), "pool-"))
const chromium = spawn(
  process.env.CHROME ?? process.env.CHROME_PATH ?? "chromium",
  [
    "--headless",
    "--disable-gpu",
    "--disable-background-networking",
    "--remote-debugging-pipe",
    `--user-data-dir=${profile}`,
    // Chromium can't have its sandbox as root.
    ...(process.getuid() == 0 ? ["--no-sandbox"] : []),
  ],
  { stdio: ["ignore", "ignore", "ignore", "pipe", "pipe"], timeout: 600_000 },
)

const waiting = new Map()
let sent = 0, unread = ""

chromium.stdio[4].setEncoding("utf8").on("data", text => {
  const messages = (unread + text).split("\0")
  unread = messages.pop()
  for (const message of messages.map(JSON.parse)) waiting.get(message.id)?.(message)
})

async function send(method, params = {}, sessionId = undefined) {
  const id = ++sent
  chromium.stdio[3].write(JSON.stringify({ id, method, params, sessionId }) + "\0")
  const { result, error } = await new Promise(resolve => waiting.set(id, resolve))
  waiting.delete(id)
  if (error) throw new Error(`${method}: ${error.message}`)
  return result
}

after(async () => {
  await Promise.all([once(chromium, "exit"), send("Browser.close")])
  server.close()
  rmSync(profile, { recursive: true, maxRetries: 10 })
})

export const twoHoles = "?job=skewers&pool=2"

// Opens a tab in a fresh browser, which lasts until the test ends.
export async function openTab(test, { width = 1366, height = 768, font = 16 } = {}) {
  const context = await send("Target.createBrowserContext")
  test.after(() => send("Target.disposeBrowserContext", context))
  const target = await send("Target.createTarget", { url: "about:blank", ...context })
  const { sessionId } = await send("Target.attachToTarget", { ...target, flatten: true })
  const tab = new Tab(sessionId)
  await tab.send("Page.enable")
  await tab.send("Page.setFontSizes", { fontSizes: { standard: font } })
  await tab.send("Emulation.setEmulatedMedia", {
    features: [{ name: "prefers-reduced-motion", value: "reduce" }],
  })
  await tab.resize(width, height)
  return tab
}

class Tab {
  constructor(session) { this.send = (method, params) => send(method, params, session) }

  // Calls a function in the page.
  async run(code, ...values) {
    const expression = `(${code})(...${JSON.stringify(values)})`
    const reply = await this.send("Runtime.evaluate", { expression, awaitPromise: true, returnByValue: true })
    if (reply.exceptionDetails) throw new Error(reply.result.description)
    return reply.result.value
  }

  drawn() { return this.run(() => new Promise(done => requestAnimationFrame(() => setTimeout(done)))) }

  resize(width, height) {
    return this.send("Emulation.setDeviceMetricsOverride", { width, height, deviceScaleFactor: 1, mobile: false })
  }

  // Gives true if the page that it comes to was in the back/forward cache.
  async navigate(method, params) {
    await this.run(() => {
      window.arrival = "leaving"
      onpageshow = event => window.arrival = event.persisted ? "cached" : window.arrival
      onpopstate = () => window.arrival = "within"
    })
    await this.send(method, params)
    for (let tries = 0; tries < 1000; tries++) {
      const arrival = await this
        .run(() => document.querySelector("#wall") && (window.arrival ?? "loaded"))
        .catch(() => "leaving")
      if (arrival && arrival != "leaving") return this.drawn().then(() => arrival == "cached")
      await sleep(20)
    }
    throw new Error(`${method} came to no page`)
  }

  visit(query) {
    return this.navigate("Page.navigate", { url: `http://127.0.0.1:${server.address().port}/${query}` })
  }

  reload() { return this.navigate("Page.reload") }

  // A negative number of steps goes Back.
  async go(steps) {
    const { currentIndex, entries } = await this.send("Page.getNavigationHistory")
    return this.navigate("Page.navigateToHistoryEntry", { entryId: entries[currentIndex + steps].id })
  }

  texts(selector) {
    return this.run(all => [...document.querySelectorAll(all)].map(match => match.innerText.trim()), selector)
  }

  box(selector) {
    return this.run(one => document.querySelector(one).getBoundingClientRect().toJSON(), selector)
  }

  async mouse(type, { x, y }, button = "left") {
    await this.send("Input.dispatchMouseEvent", { type, x, y, button, clickCount: 1 })
    await this.drawn()
  }

  async key(key, windowsVirtualKeyCode, options = {}) {
    await this.send("Input.dispatchKeyEvent", { type: "keyDown", key, windowsVirtualKeyCode, ...options })
    await this.send("Input.dispatchKeyEvent", { type: "keyUp", key, windowsVirtualKeyCode })
  }

  // Presses, by keyboard, the button whose label begins with these words.
  async press(label) {
    await this.run(start => {
      const buttons = [...(document.querySelector("dialog") ?? document).querySelectorAll("button")]
      buttons.find(button => (button.ariaLabel ?? button.textContent).trim().startsWith(start)).focus()
    }, label)
    await this.key("Enter", 13, { text: "\r" })
    await this.drawn()
  }

  async runFill(button = "Run a test fill") {
    await this.press(button)
    await this.press("Skip to the end")
  }

  // Goes down the whole curve on show, and tries to mark a bend at each centimeter.
  async markBends() {
    await this.run(() => document.querySelector("#graph").focus())
    for (let step = 0; step < 40 && (await this.texts(".unmarked:not(.done)")).length > 0; step++) {
      await this.key("ArrowDown", 40, { modifiers: shift })
      await this.key("Enter", 13)
    }
  }

  // Scrolls just far enough to show the map, and gives the place of a spot in the window.
  async onWall(hour, centimeters) {
    await this.run(() => document.querySelector("#wall").scrollIntoView({ block: "nearest" }))
    const { x, y, width, height } = await this.box("#wall")
    return { x: x + 50 + (width - 64) * hour / 12, y: y + 12 + (height - 34) * (1 - centimeters / 40) }
  }

  async clickWall(hour, centimeters, button = "left") {
    const point = await this.onWall(hour, centimeters)
    await this.mouse("mousePressed", point, button)
    await this.mouse("mouseReleased", point, button)
  }

  savedPatches() { return this.run(() => JSON.parse(sessionStorage.diaries).diaries.at(-1).patches) }
}

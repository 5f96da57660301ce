// Plays the built page in Chromium, and records what it sends to the speakers.
import { spawn } from "node:child_process"
import { once } from "node:events"
import { mkdtempSync, readFileSync, rmSync } from "node:fs"
import { readFile } from "node:fs/promises"
import { createServer } from "node:http"
import { tmpdir } from "node:os"
import { extname, join } from "node:path"
import { Picture } from "./picture.mjs"

const contentTypes = { ".html": "text/html", ".js": "text/javascript", ".css": "text/css" }
const inPage = readFileSync(new URL("in_page.js", import.meta.url), "utf8")
const isOnThePage = `!!document.querySelector(".keyboard")`
const isElsewhere = `document.body.textContent === "Elsewhere"`

async function serve(site) {
  const server = createServer(async (request, response) => {
    const path = new URL(request.url, "http://site").pathname.replace(/\/$/, "/index.html")
    const body = await readFile(join(site, path)).catch(() => undefined)
    response.writeHead(body ? 200 : 404, { "content-type": contentTypes[extname(path)] ?? "" })
    response.end(body)
  })

  await once(server.listen(0, "127.0.0.1"), "listening")
  return server
}

// Chromium takes the DevTools protocol on two pipes, with a zero byte after each message, and quits
// when they close. Its sandbox can't run as root.
function launch(profile) {
  const flags = ["--headless", "--remote-debugging-pipe", `--user-data-dir=${profile}`]
  if (process.getuid?.() === 0) flags.push("--no-sandbox")
  const child = spawn(process.env.CHROME_PATH ?? "chromium", flags, {
    stdio: ["ignore", "ignore", "ignore", "pipe", "pipe"],
  })

  const waiting = new Map()
  let unread = ""
  child.stdio[4].setEncoding("utf8").on("data", text => {
    const messages = text.split("\0")
    messages[0] = unread + messages[0]
    unread = messages.pop()
    for (const message of messages.map(json => JSON.parse(json))) waiting.get(message.id)?.(message)
  })

  async function send(method, params = {}, sessionId = undefined) {
    const id = waiting.size + 1
    const reply = new Promise(resolve => waiting.set(id, resolve))
    child.stdio[3].write(`${JSON.stringify({ id, method, params, sessionId })}\0`)
    const { result, error } = await reply
    if (error) throw new Error(`${method}: ${error.message}`)
    return result
  }

  return { send, closed: once(child, "close") }
}

export async function openStudio(site) {
  const server = await serve(site)
  const profile = mkdtempSync(join(tmpdir(), "studio-"))
  const chromium = launch(profile)

  // Runs `steps` on a fresh page.
  async function visit(steps) {
    const { targetId } = await chromium.send("Target.createTarget", { url: "about:blank" })
    const session = await chromium.send("Target.attachToTarget", { targetId, flatten: true })
    const page = new Page((method, params) => chromium.send(method, params, session.sessionId))
    try {
      await page.open(`http://127.0.0.1:${server.address().port}/`)
      return await steps(page)
    } finally {
      await chromium.send("Target.closeTarget", { targetId })
    }
  }

  return {
    visit,

    // The clips that `steps` took have their samples once this returns.
    record: steps =>
      visit(async page => {
        const clips = await steps(page)
        await page.finish()
        return clips
      }),

    async close() {
      chromium.send("Browser.close")
      await chromium.closed
      server.close()
      rmSync(profile, { recursive: true, force: true, maxRetries: 5 })
    },
  }
}

class Page {
  #send
  #clips = []

  constructor(send) {
    this.#send = send
  }

  async #evaluate(expression) {
    const options = { expression, awaitPromise: true, returnByValue: true }
    const { result, exceptionDetails } = await this.#send("Runtime.evaluate", options)
    if (exceptionDetails) throw new Error(exceptionDetails.exception.description)
    return result.value
  }

  // A question fails if it's asked while one page is giving way to another.
  async #until(condition) {
    const deadline = Date.now() + 60_000
    while (!(await this.#evaluate(condition).catch(() => false))) {
      if (Date.now() > deadline) throw new Error(`it never came true that ${condition}`)
      await new Promise(resolve => setTimeout(resolve, 50))
    }
  }

  async open(url) {
    await this.#send("Page.enable")
    await this.goElsewhere()
    await this.#send("Page.addScriptToEvaluateOnNewDocument", { source: inPage })
    await this.#send("Page.navigate", { url })
    await this.#until(isOnThePage)
    await this.click("Hide the votes")
  }

  async goElsewhere() {
    await this.#send("Page.navigate", { url: "data:text/html,Elsewhere" })
    await this.#until(isElsewhere)
  }

  // The tab began on another page. Chromium keeps ours as it was left, to show it again.
  async #goThroughHistory(steps) {
    const destination = (await this.#evaluate(isOnThePage)) ? isElsewhere : isOnThePage
    const { currentIndex, entries } = await this.#send("Page.getNavigationHistory")
    await this.#send("Page.navigateToHistoryEntry", { entryId: entries[currentIndex + steps].id })
    await this.#until(destination)
  }

  back = () => this.#goThroughHistory(-1)
  forward = () => this.#goThroughHistory(1)

  // Near the foot of a piano key, such as "A4", or in the corner of another page.
  #pointOn = label =>
    this.run(label => {
      const key = document.querySelector(`.key[aria-label="${label}"]`)?.getBoundingClientRect()
      return key ? { x: key.x + key.width / 2, y: key.bottom - 10 } : { x: 1, y: 1 }
    }, label)

  // `type` is "mousePressed", "mouseMoved" or "mouseReleased".
  async mouse(type, label) {
    const button = type === "mouseMoved" ? {} : { button: "left", clickCount: 1 }
    await this.#send("Input.dispatchMouseEvent", { type, ...(await this.#pointOn(label)), ...button })
  }

  // `type` is "touchStart" or "touchEnd".
  async touch(type, label) {
    const touchPoints = type === "touchEnd" ? [] : [await this.#pointOn(label)]
    await this.#send("Input.dispatchTouchEvent", { type, touchPoints })
  }

  resize = (width, height) =>
    this.#send("Emulation.setDeviceMetricsOverride", { width, height, deviceScaleFactor: 1, mobile: false })

  // `theme` is "dark" or "light" for forced colors, or else "usual". Nothing moves in any of them.
  setTheme = theme =>
    this.#send("Emulation.setEmulatedMedia", {
      features: [
        { name: "forced-colors", value: theme === "usual" ? "none" : "active" },
        { name: "prefers-color-scheme", value: theme === "light" ? "light" : "dark" },
        { name: "prefers-reduced-motion", value: "reduce" },
      ],
    })

  // Where each match is, in the window.
  boxes = selector =>
    this.run(
      selector => [...document.querySelectorAll(selector)].map(part => part.getBoundingClientRect().toJSON()),
      selector,
    )

  async picture() {
    await this.run(() => document.getAnimations().forEach(fade => fade.finish()))
    const { data } = await this.#send("Page.captureScreenshot", { optimizeForSpeed: true })
    return new Picture(Buffer.from(data, "base64"))
  }

  #key(type, key) {
    const code = key === ";" ? "Semicolon" : `Key${key.toUpperCase()}`
    return this.#send("Input.dispatchKeyEvent", { type, key, code })
  }

  // Calls a function inside the page, where it has nothing but its arguments.
  run = (code, ...values) => this.#evaluate(`(${code})(...${JSON.stringify(values)})`)

  keyDown = key => this.#key("keyDown", key)
  keyUp = key => this.#key("keyUp", key)
  wait = seconds => this.#evaluate(`studio.wait(${seconds * 1000})`)
  setHidden = isHidden => this.#evaluate(`studio.setHidden(${isHidden})`)
  oscillators = () => this.#evaluate("studio.oscillators()")
  texts = selector =>
    this.run(selector => [...document.querySelectorAll(selector)].map(part => part.textContent), selector)

  headline = () => this.#evaluate(`document.querySelector(".proclamation h2").textContent`)

  click = label =>
    this.#evaluate(`[...document.querySelectorAll("button, label")]
      .find(control => control.textContent.trim() === ${JSON.stringify(label)}).click()`)

  setVolume = percent =>
    this.#evaluate(`{
      const slider = document.querySelector("[aria-label=Volume]")
      slider.value = ${percent}
      slider.dispatchEvent(new Event("input", { bubbles: true }))
    }`)

  // Plays computer keys, as in "a d g:4". Each lasts a quarter of a second, or so many of those.
  async play(typed) {
    for (const [key, beats = 1] of typed.split(" ").map(word => word.split(":"))) {
      await this.keyDown(key)
      await this.wait(beats / 4)
      await this.keyUp(key)
    }
  }

  async listen(seconds) {
    const from = await this.#evaluate("studio.position()")
    await this.wait(seconds)
    const clip = { from, to: await this.#evaluate("studio.position()") }
    this.#clips.push(clip)
    return clip
  }

  async finish() {
    const bytes = Uint8Array.from(Buffer.from(await this.#evaluate("studio.finish()"), "base64"))
    const sampleRate = await this.#evaluate("studio.sampleRate")
    for (const clip of this.#clips) {
      clip.samples = new Float32Array(bytes.buffer).subarray(clip.from, clip.to)
      clip.sampleRate = sampleRate
    }
  }
}

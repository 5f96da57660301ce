// Plays the page in one of Chromium's tabs, and reads its words.
import { readFileSync } from "node:fs"
import { goElsewhere, goToThePage } from "./navigation.mjs"

const inPage = readFileSync(new URL("in_page.js", import.meta.url), "utf8")

export class Page {
  // `send` gives this tab a command of the DevTools protocol.
  constructor(send) {
    this.send = send
  }

  // The tab begins on another page, so that there's somewhere to go Back to.
  async open(url) {
    await this.send("Page.enable")
    await goElsewhere(this)
    await this.send("Page.addScriptToEvaluateOnNewDocument", { source: inPage })
    await goToThePage(this, url)
    await this.click("Hide the votes")
  }

  // Calls a function inside the page, where it has nothing but its arguments.
  async run(code, ...values) {
    const expression = `(${code})(...${JSON.stringify(values)})`
    const options = { expression, awaitPromise: true, returnByValue: true }
    const { result, exceptionDetails } = await this.send("Runtime.evaluate", options)
    if (exceptionDetails) throw new Error(exceptionDetails.exception.description)
    return result.value
  }

  // A question fails if it's asked while one page is giving way to another.
  async until(condition) {
    const deadline = Date.now() + 60_000
    while (!(await this.run(condition).catch(() => false))) {
      if (Date.now() > deadline) throw new Error(`it never came true that ${condition}`)
      await new Promise(resolve => setTimeout(resolve, 50))
    }
  }

  wait = seconds => this.run(ms => studio.wait(ms), seconds * 1000)

  texts = selector =>
    this.run(selector => [...document.querySelectorAll(selector)].map(part => part.textContent), selector)

  headline = () => this.run(() => document.querySelector(".proclamation h2").textContent)

  click = label =>
    this.run(label => {
      const controls = [...document.querySelectorAll("button, label")]
      controls.find(control => control.textContent.trim() === label).click()
    }, label)

  #key(type, key) {
    const code = key === ";" ? "Semicolon" : `Key${key.toUpperCase()}`
    return this.send("Input.dispatchKeyEvent", { type, key, code })
  }

  keyDown = key => this.#key("keyDown", key)
  keyUp = key => this.#key("keyUp", key)

  // Plays computer keys, as in "a d g:4". Each lasts a quarter of a second, or so many of those.
  async play(typed) {
    for (const [key, beats = 1] of typed.split(" ").map(word => word.split(":"))) {
      await this.keyDown(key)
      await this.wait(beats / 4)
      await this.keyUp(key)
    }
  }

  // It ends with C major on the throne, after 5 notes.
  async playTheOpening() {
    await this.play("a:2 d g d a:4")
    await this.wait(3)
  }
}

// Serves the built site, and opens it in Chromium. A test does the rest through the Page it's given.
import { spawn } from "node:child_process"
import { once } from "node:events"
import { mkdtempSync, rmSync } from "node:fs"
import { readFile } from "node:fs/promises"
import { createServer } from "node:http"
import { tmpdir } from "node:os"
import { extname, join } from "node:path"
import { Page } from "./page.mjs"

const contentTypes = { ".html": "text/html", ".js": "text/javascript", ".css": "text/css" }

async function serve(site) {
  const server = createServer(async (request, response) => {
    const path = new URL(request.url, "http://site").pathname.replace(/\/$/, "/index.html")
    const body = await readFile(join(site, path)).catch(() => undefined)
    response.writeHead(body ? 200 : 404, { "content-type": contentTypes[extname(path)] ?? "" })
    response.end(body)
  })

  await once(server.listen(0, "127.0.0.1"), "listening")
  return server
}

// Chromium takes the DevTools protocol on two pipes, with a zero byte after each message, and quits
// when they close. Its sandbox can't run as root.
function launch(profile) {
  const flags = ["--headless", "--remote-debugging-pipe", `--user-data-dir=${profile}`]
  if (process.getuid?.() === 0) flags.push("--no-sandbox")
  const child = spawn(process.env.CHROME_PATH ?? "chromium", flags, {
    stdio: ["ignore", "ignore", "ignore", "pipe", "pipe"],
  })

  const waiting = new Map()
  let unread = ""
  child.stdio[4].setEncoding("utf8").on("data", text => {
    const messages = text.split("\0")
    messages[0] = unread + messages[0]
    unread = messages.pop()
    for (const message of messages.map(json => JSON.parse(json))) waiting.get(message.id)?.(message)
  })

  async function send(method, params = {}, sessionId = undefined) {
    const id = waiting.size + 1
    const reply = new Promise(resolve => waiting.set(id, resolve))
    child.stdio[3].write(`${JSON.stringify({ id, method, params, sessionId })}\0`)
    const { result, error } = await reply
    if (error) throw new Error(`${method}: ${error.message}`)
    return result
  }

  return { send, closed: once(child, "close") }
}

export async function openStudio(site) {
  const server = await serve(site)
  const profile = mkdtempSync(join(tmpdir(), "studio-"))
  const chromium = launch(profile)

  return {
    // Runs `steps` on a fresh page.
    async visit(steps) {
      const { targetId } = await chromium.send("Target.createTarget", { url: "about:blank" })
      const session = await chromium.send("Target.attachToTarget", { targetId, flatten: true })
      const page = new Page((method, params) => chromium.send(method, params, session.sessionId))
      try {
        await page.open(`http://127.0.0.1:${server.address().port}/`)
        return await steps(page)
      } finally {
        await chromium.send("Target.closeTarget", { targetId })
      }
    },

    async close() {
      chromium.send("Browser.close")
      await chromium.closed
      server.close()
      rmSync(profile, { recursive: true, force: true, maxRetries: 5 })
    },
  }
}

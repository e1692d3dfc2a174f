// Drives the built page in Chromium, for what a page test can't stage, which is high contrast and a
// killed browser.
import { spawn } from "node:child_process"
import { once } from "node:events"
import { mkdtempSync, readFileSync, rmSync } from "node:fs"
import { createServer } from "node:http"
import { tmpdir } from "node:os"
import { extname, join } from "node:path"
import { setTimeout as sleep } from "node:timers/promises"
import { luminances } from "./pixels.mjs"

export { sleep }

const types = { ".html": "text/html", ".js": "text/javascript", ".css": "text/css" }

// Serves the built site until the script ends, and returns its address.
export async function serve(site = process.env.SITE) {
  const server = createServer((request, response) => {
    const file = join(site, request.url === "/" ? "index.html" : new URL(request.url, "x:/").pathname)
    try {
      const body = readFileSync(file)
      response.writeHead(200, { "content-type": types[extname(file)] ?? "text/plain" }).end(body)
    } catch {
      response.writeHead(404).end()
    }
  })

  await once(server.listen(0, "127.0.0.1").unref(), "listening")
  return `http://127.0.0.1:${server.address().port}/`
}

// A folder for a browser's storage, which lasts until the script ends.
export function newProfile() {
  const folder = mkdtempSync(join(tmpdir(), "tramline-"))
  process.on("exit", () => rmSync(folder, { recursive: true, force: true, maxRetries: 5 }))
  return folder
}

export function launch(profile = newProfile()) {
  const program = process.env.CHROME_PATH ?? "chromium"
  const flags = ["--headless", "--remote-debugging-pipe", `--user-data-dir=${profile}`]
  // As for stet's own tests. Root can't have Chromium's sandbox.
  if (process.env.STET_NO_BROWSER_SANDBOX === "1") flags.push("--no-sandbox")
  const stdio = ["ignore", "ignore", "ignore", "pipe", "pipe"]
  const child = spawn(program, [...flags, "about:blank"], { stdio, detached: true })
  const ended = once(child, "exit")
  const killGroup = () => process.kill(-child.pid, "SIGKILL")
  process.prependListener("exit", killGroup)
  ended.then(() => process.off("exit", killGroup))

  const waiting = new Map()
  let lastId = 0, unread = ""
  child.stdio[4].setEncoding("utf8").on("error", () => {}).on("data", chunk => {
    const messages = (unread + chunk).split("\0")
    unread = messages.pop()
    for (const message of messages.map(it => JSON.parse(it))) waiting.get(message.id)?.(message)
  })

  const send = (method, params = {}, sessionId) => new Promise((resolve, reject) => {
    waiting.set(++lastId, ({ result, error }) => {
      error ? reject(new Error(`${method}: ${error.message}`)) : resolve(result)
    })
    child.stdio[3].write(JSON.stringify({ id: lastId, method, params, sessionId }) + "\0")
  })

  return {
    async newTab() {
      const { targetId } = await send("Target.createTarget", { url: "about:blank", newWindow: true })
      const { sessionId } = await send("Target.attachToTarget", { targetId, flatten: true })
      const tab = new Tab((method, params) => send(method, params, sessionId))
      await tab.send("Page.enable")
      await tab.resize(1280, 800)
      return tab
    },
    async kill() { killGroup(); await ended },
    async close() { send("Browser.close"); await ended },
  }
}

class Tab {
  constructor(send) { this.send = send }

  // Calls a function in the page.
  async run(code, ...args) {
    const expression = `(${code})(...${JSON.stringify(args)})`
    const reply = await this.send("Runtime.evaluate", { expression, awaitPromise: true, returnByValue: true })
    if (reply.exceptionDetails) throw new Error(reply.exceptionDetails.exception.description)
    return reply.result.value
  }

  async visit(url) {
    await this.send("Page.navigate", { url })
    for (let tries = 0; tries < 1000; tries++) {
      if (await this.run(() => !!document.querySelector(".day"))) return
      await sleep(20)
    }

    throw new Error("the page didn't open")
  }

  resize(width, height) {
    return this.send("Emulation.setDeviceMetricsOverride", { width, height, deviceScaleFactor: 1, mobile: false })
  }

  // The theme is "ordinary", or high contrast's "light" or "dark". Nothing is animated.
  setColors(theme) {
    return this.send("Emulation.setEmulatedMedia", {
      features: [
        { name: "forced-colors", value: theme === "ordinary" ? "none" : "active" },
        { name: "prefers-color-scheme", value: theme === "dark" ? "dark" : "light" },
        { name: "prefers-reduced-motion", value: "reduce" },
      ],
    })
  }

  // A picture of the window, which gives the luminance of each pixel in a box.
  async picture() {
    await this.run(() => document.getAnimations().forEach(it => it.finish()))
    const { data } = await this.send("Page.captureScreenshot", { optimizeForSpeed: true })
    return luminances(Buffer.from(data, "base64"))
  }

  texts(selector) {
    return this.run(it => [...document.querySelectorAll(it)].map(match => match.textContent), selector)
  }

  // Presses the buttons that have these labels, one after another.
  async press(...labels) {
    for (const label of labels) {
      await this.run(async label => {
        const buttons = [...document.querySelectorAll("button:enabled")]
        const button = buttons.findLast(it => (it.ariaLabel ?? it.textContent) === label)
        if (!button) throw new Error(`there's no button called ${label}`)
        button.click()
        await new Promise(drawn => requestAnimationFrame(() => setTimeout(drawn)))
      }, label)
    }
  }
}

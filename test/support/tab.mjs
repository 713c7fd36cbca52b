// Opens the built site in Chromium, in real time, for what a page test can't do to a browser.
import { spawn } from "node:child_process"
import { once } from "node:events"
import fs from "node:fs"
import http from "node:http"
import os from "node:os"
import path from "node:path"
import { setTimeout as sleep } from "node:timers/promises"

const types = { ".html": "text/html", ".js": "text/javascript", ".css": "text/css" }

// Any address that isn't one of the site's files is some other page, to go Back to.
function serve(request, response) {
  const file = path.join(process.env.SITE, request.url === "/" ? "index.html" : request.url)
  const is_ours = fs.existsSync(file)
  response.setHeader("content-type", types[is_ours ? path.extname(file) : ".html"] ?? "text/plain")
  response.end(is_ours ? fs.readFileSync(file) : "<p>Elsewhere</p>")
}

// Speaks the DevTools protocol over Chromium's pipes. Chromium quits when they close.
function connect(chromium) {
  const waiting = new Map()
  let last_id = 0, unread = ""
  chromium.stdio[4].setEncoding("utf8").on("data", text => {
    const messages = (unread + text).split("\0")
    unread = messages.pop()
    for (const message of messages.map(it => JSON.parse(it))) waiting.get(message.id)?.(message)
  })

  chromium.on("exit", () => waiting.forEach(answer => answer({ error: { message: "it quit" } })))
  return async (method, params = {}, sessionId) => {
    const id = ++last_id
    chromium.stdio[3].write(JSON.stringify({ id, method, params, sessionId }) + "\0")
    const { result, error } = await new Promise(resolve => waiting.set(id, resolve))
    if (error) throw new Error(`${method}: ${error.message}`)
    return result
  }
}

export async function with_tab(steps) {
  const server = http.createServer(serve).listen(0, "127.0.0.1")
  await once(server, "listening")
  const profile = fs.mkdtempSync(path.join(os.tmpdir(), "plaza-"))
  const chromium = spawn(
    process.env.CHROME_PATH ?? process.env.CHROME ?? "chromium",
    ["--headless", "--no-sandbox", "--remote-debugging-pipe", `--user-data-dir=${profile}`],
    { stdio: ["ignore", "ignore", "ignore", "pipe", "pipe"], timeout: 600_000 },
  )
  const exit = once(chromium, "exit")
  const to_browser = connect(chromium)
  try {
    const { targetId } = await to_browser("Target.createTarget", { url: "about:blank" })
    const { sessionId } = await to_browser("Target.attachToTarget", { targetId, flatten: true })
    const send = (method, params) => to_browser(method, params, sessionId)
    const tab = new Tab(`http://127.0.0.1:${server.address().port}`, send)
    const screen = { width: 568, height: 320, deviceScaleFactor: 1, mobile: false }
    await tab.send("Emulation.setDeviceMetricsOverride", screen)
    await tab.send("Page.enable")
    await steps(tab)
  } finally {
    to_browser("Browser.close").catch(() => {})
    await exit
    server.close()
    fs.rmSync(profile, { recursive: true, force: true, maxRetries: 5 })
  }
}

class Tab {
  constructor(origin, send) { Object.assign(this, { origin, send }) }

  // Runs a function in the page, and returns what it does.
  async run(code, ...values) {
    const { result, exceptionDetails } = await this.send("Runtime.evaluate", {
      expression: `(${code})(...${JSON.stringify(values)})`,
      awaitPromise: true,
      returnByValue: true,
    })
    if (exceptionDetails) throw new Error(result.description)
    return result.value
  }

  // A page that's being left or loaded may fail to answer, so this asks again.
  async until(code, ...values) {
    for (const deadline = Date.now() + 60_000; Date.now() < deadline; await sleep(50)) {
      if (await this.run(code, ...values).catch(() => false)) return
    }

    throw new Error(`this never came true: ${code} ${values}`)
  }

  async visit(address) {
    await this.send("Page.navigate", { url: this.origin + address })
    await this.until(it => location.pathname === it && document.body.innerText !== "", address)
  }

  // Opens the game with the first runs of a whole plaza saved.
  async open_plaza(runs) {
    const save = JSON.parse(fs.readFileSync("site/src/rules/earlier_saves/twelve_runs.json"))
    save.tapes.length = runs
    await this.visit("/elsewhere")
    await this.run(it => localStorage.setItem("plaza", it), JSON.stringify(save))
    await this.visit("/")
  }

  texts(selector) {
    return this.run(it => [...document.querySelectorAll(it)].map(one => one.textContent), selector)
  }

  click(label) {
    return this.until(it => {
      const button = [...document.querySelectorAll("button")]
        .find(button => (button.ariaLabel ?? button.textContent) === it)
      button?.click()
      return button !== undefined
    }, label)
  }

  frames(count) {
    return this.run(async it => { while (it--) await new Promise(requestAnimationFrame) }, count)
  }
}

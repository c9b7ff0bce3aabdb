// Serves the built site on the loopback address, and drives it in a real Chromium.
import { spawn } from "node:child_process"
import { once } from "node:events"
import { mkdtemp, readFile, rm } from "node:fs/promises"
import { createServer } from "node:http"
import { tmpdir } from "node:os"
import { extname, join } from "node:path"
import { setTimeout as sleep } from "node:timers/promises"

const contentTypes = { ".html": "text/html", ".js": "text/javascript", ".wasm": "application/wasm" }
const patience = 120_000

// The browser pastes by itself when it's sent one of these.
const keys = {
  "ctrl+v": { key: "v", code: "KeyV", windowsVirtualKeyCode: 86, modifiers: 2 },
  "shift+insert": { key: "Insert", code: "Insert", windowsVirtualKeyCode: 45, modifiers: 8 },
}

// Calls `use` with the open page and a folder for scratch files, and tidies up afterward.
export async function withPage(site, use) {
  const scratch = await mkdtemp(join(tmpdir(), "plot-"))
  const server = await serve(site)
  const browser = launch(scratch)
  const send = connect(browser)
  try {
    await use(await openPage(send, `http://127.0.0.1:${server.address().port}/`), scratch)
  } finally {
    send("Browser.close")
    await once(browser, "exit")
    server.close()
    await rm(scratch, { recursive: true, force: true, maxRetries: 10 })
  }
}

async function serve(site) {
  const server = createServer(async (request, response) => {
    const path = new URL(request.url, "http://127.0.0.1").pathname.replace(/\/$/, "/index.html")
    const body = await readFile(join(site, path)).catch(() => null)
    response.writeHead(body ? 200 : 404, { "content-type": contentTypes[extname(path)] ?? "" })
    response.end(body)
  })
  await once(server.listen(0, "127.0.0.1"), "listening")
  return server
}

function launch(scratch) {
  const flags = ["--headless", "--remote-debugging-pipe", "--window-size=1280,900"]
  flags.push("--disable-background-networking", `--user-data-dir=${scratch}/profile`)

  // Chromium's own sandbox isn't available to root.
  if (process.getuid?.() === 0) flags.push("--no-sandbox")
  const stdio = ["ignore", "ignore", "ignore", "pipe", "pipe"]
  return spawn(process.env.CHROME_PATH || "chromium", flags, { stdio })
}

// Each message of the DevTools protocol is JSON, and ends with a zero byte.
function connect(browser) {
  const waiting = new Map()
  let unread = ""
  browser.stdio[4].setEncoding("utf8").on("data", (text) => {
    const messages = (unread + text).split("\0")
    unread = messages.pop()
    for (const { id, result, error } of messages.map((message) => JSON.parse(message))) {
      if (error) waiting.get(id).reject(new Error(error.message))
      else waiting.get(id)?.resolve(result)
    }
  })

  return (method, params, sessionId) =>
    new Promise((resolve, reject) => {
      const id = waiting.size + 1
      waiting.set(id, { resolve, reject })
      browser.stdio[3].write(JSON.stringify({ id, method, params, sessionId }) + "\0")
    })
}

async function openPage(sendToBrowser, url) {
  const { targetId } = await sendToBrowser("Target.createTarget", { url: "about:blank" })
  const { sessionId } = await sendToBrowser("Target.attachToTarget", { targetId, flatten: true })
  const send = (method, params) => sendToBrowser(method, params, sessionId)
  const run = async (expression, returnByValue = true) =>
    (await send("Runtime.evaluate", { expression, returnByValue, awaitPromise: true })).result
  const all = (selector) => `[...document.querySelectorAll(${JSON.stringify(selector)})]`
  const texts = async (selector) => (await run(`${all(selector)}.map(it => it.textContent)`)).value
  await send("Page.navigate", { url })

  return {
    send,
    run,
    texts,
    click: (selector) => run(`${all(selector)}[0].click()`),
    select: (selector, value) =>
      run(`${all(selector)}.slice(0, 1).forEach(it => {
        it.value = ${JSON.stringify(value)}
        for (const type of ["input", "change"]) it.dispatchEvent(new Event(type, { bubbles: true }))
      })`),
    type: (selector, text) =>
      run(`${all(selector)}.slice(0, 1).forEach(it => {
        it.value = ${JSON.stringify(text)}
        it.dispatchEvent(new Event("input", { bubbles: true }))
      })`),
    // Unlike `click`, this moves the focus and the cursor. It aims near the bottom right corner.
    async clickWithMouse(selector, button = "left") {
      await this.waitFor(selector)
      await run(`${all(selector)}[0].scrollIntoView({ block: "end" })`)
      const box = (await run(`${all(selector)}[0].getBoundingClientRect().toJSON()`)).value
      const place = { x: box.right - 25, y: box.bottom - Math.min(25, box.height / 2) }
      for (const type of ["mousePressed", "mouseReleased"]) {
        await send("Input.dispatchMouseEvent", { type, ...place, button, clickCount: 1 })
      }
    },
    // Goes through the browser's own clipboard.
    async paste(text, chord = "ctrl+v") {
      const permissions = ["clipboardReadWrite", "clipboardSanitizedWrite"]
      await sendToBrowser("Browser.grantPermissions", { permissions })
      await run(`navigator.clipboard.writeText(${JSON.stringify(text)})`)
      for (const type of ["rawKeyDown", "keyUp"]) {
        await send("Input.dispatchKeyEvent", { type, ...keys[chord] })
      }
    },
    async chooseFile(path) {
      const { objectId } = await run(`${all("input[type=file]")}[0]`, false)
      await send("DOM.setFileInputFiles", { objectId, files: [path] })
    },
    async waitFor(selector, text = "") {
      const deadline = Date.now() + patience
      while (!(await texts(selector)).some((it) => it.includes(text))) {
        if (Date.now() > deadline) throw new Error(`no ${selector} in: ${await texts("body")}`)
        await sleep(20)
      }
    },
  }
}

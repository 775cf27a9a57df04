#!/usr/bin/env node
// Chromium's Back and Forward bring a page back without loading it again. A page test's always load
// it, so this drives the built site in Chromium itself.
import assert from "node:assert/strict"
import { spawn } from "node:child_process"
import { once } from "node:events"
import fs from "node:fs"
import http from "node:http"
import os from "node:os"
import path from "node:path"
import { setTimeout as sleep } from "node:timers/promises"

const types = { ".html": "text/html", ".js": "text/javascript", ".svg": "image/svg+xml" }
const server = http.createServer((request, response) => {
  const name = request.url.split("?")[0]
  const file = path.join(process.env.SITE, name === "/" ? "index.html" : name)
  if (!fs.existsSync(file)) return response.writeHead(404).end()
  response.writeHead(200, { "content-type": types[path.extname(file)] }).end(fs.readFileSync(file))
})

await once(server.listen(0, "127.0.0.1").unref(), "listening")
const origin = `http://127.0.0.1:${server.address().port}`

const profile = fs.mkdtempSync(path.join(os.tmpdir(), "washing-"))
const flags = ["--headless", "--remote-debugging-pipe", `--user-data-dir=${profile}`]
if (process.getuid() === 0) flags.push("--no-sandbox")  // Chromium won't start as root with one.
const chromium = spawn(process.env.CHROME_PATH || "chromium", flags, {
  stdio: ["ignore", "ignore", "ignore", "pipe", "pipe"],
  timeout: 300_000,
})

const waiting = []
let unread = ""
chromium.stdio[4].setEncoding("utf8").on("data", text => {
  const messages = (unread + text).split("\0")
  unread = messages.pop()
  for (const message of messages.map(it => JSON.parse(it))) waiting[message.id]?.(message)
})

function send(method, params, sessionId) {
  return new Promise((resolve, reject) => {
    const answer = ({ result, error }) => error ? reject(Error(error.message)) : resolve(result)
    const id = waiting.push(answer) - 1
    chromium.stdio[3].write(JSON.stringify({ id, method, params, sessionId }) + "\0")
  })
}

// Each tab has storage of its own.
async function openTab() {
  const { browserContextId } = await send("Target.createBrowserContext")
  const { targetId } = await send("Target.createTarget", { url: "about:blank", browserContextId })
  const { sessionId } = await send("Target.attachToTarget", { targetId, flatten: true })
  const ask = (method, params) => send(method, params, sessionId)
  const size = { width: 1280, height: 800, deviceScaleFactor: 1, mobile: false }
  await ask("Emulation.setDeviceMetricsOverride", size)

  const run = async expression =>
    (await ask("Runtime.evaluate", { expression, returnByValue: true })).result.value

  // Waits for the page to give this answer. It gives none while it's being replaced.
  async function expect(expression, wanted) {
    const deadline = Date.now() + 30_000
    let got
    while ((got = await run(expression).catch(() => {})) !== wanted && Date.now() < deadline) {
      await sleep(50)
    }

    assert.equal(got, wanted, `${expression} is ${got}, and not ${wanted}`)
  }

  // A page is given a name once it has loaded, which it only has later if Chromium kept it.
  async function load(name, method, params) {
    await ask(method, params)
    await expect(`window.pageName === undefined && !!document.querySelector("#scene")`, true)
    await run(`window.pageName = "${name}"`)
  }

  async function travel(steps, name) {
    await run(`history.go(${steps})`)
    await expect("window.pageName", name)
  }

  async function click(place) {
    for (const type of ["mousePressed", "mouseReleased"]) {
      await ask("Input.dispatchMouseEvent", { type, ...place, button: "left", clickCount: 1 })
    }
  }

  // The pause keeps the next click from making a double one.
  async function press(label) {
    const button = `[...document.querySelectorAll("button")].find(it => it.innerText == "${label}")`
    await expect(`${button}?.disabled`, false)
    const box = await run(`${button}.getBoundingClientRect().toJSON()`)
    await click({ x: box.x + box.width / 2, y: box.y + box.height / 2 })
    await sleep(1000)
  }

  // In metres from where week 1 has Monday's left post, which is 2.25 m in and 3.5 m down.
  async function pin(across, down) {
    const box = await run(`document.querySelector("#scene").getBoundingClientRect().toJSON()`)
    const metre = box.width / 14
    await click({ x: box.x + (2.25 + across) * metre, y: box.y + (3.5 + down) * metre })
  }

  return {
    expect, press, pin,
    visit: (name, address) => load(name, "Page.navigate", { url: origin + address }),
    reload: () => load("reloaded", "Page.reload"),
    back: name => travel(-1, name),
    forward: name => travel(1, name),
    // The sketch has a point on each post too.
    expectPins: count => expect(`document.querySelector(".sketch")?.points.length - 2`, count),
  }
}

async function backFromThePlainAddress() {
  const tab = await openTab()
  await tab.visit("first", "/?week=1")
  await tab.pin(3.6, 2.7)
  await tab.visit("second", "/")
  await tab.pin(2, 1.6)
  await tab.pin(7, 1.2)
  await tab.back("first")
  await tab.expectPins(3)
  await tab.press("Let go of the rope")
  await tab.reload()
  await tab.expect(`!!document.querySelector(".score")`, true)
  await tab.expectPins(3)
}

async function backFromAPracticeLink() {
  const tab = await openTab()
  await tab.visit("week", "/?week=1")
  await tab.pin(3.6, 2.7)
  await tab.press("Let go of the rope")
  await tab.press("On to Tuesday")
  await tab.visit("link", "/?week=1&practise=monday&rope=11.5&washing=overcoat-9-4.5")
  await tab.press("Back to the week")
  for (const across of [2, 4, 6]) await tab.pin(across, 2)
  await tab.back("week")
  await tab.expectPins(3)
  await tab.pin(8, 1)
  await tab.forward("link")
  await tab.expectPins(4)
  await tab.reload()
  await tab.expectPins(4)
}

try {
  await once(chromium, "spawn")
} catch {
  fs.writeFileSync(process.env.SKIP_FILE, "Chromium wasn't found on PATH, or by CHROME_PATH.")
  fs.rmSync(profile, { recursive: true })
  process.exit()
}

try {
  await backFromThePlainAddress()
  await backFromAPracticeLink()
} finally {
  send("Browser.close")
  await once(chromium, "exit")
  fs.rmSync(profile, { recursive: true, maxRetries: 10 })
}

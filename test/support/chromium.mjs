// Opens the built site in Chromium, for scripts that try what a page test can't.
import assert from "node:assert/strict"
import { spawn } from "node:child_process"
import { once } from "node:events"
import fs from "node:fs"
import http from "node:http"
import os from "node:os"
import path from "node:path"

const types = { ".html": "text/html", ".js": "text/javascript", ".css": "text/css" }
const server = http.createServer((request, response) => {
  const { pathname } = new URL(request.url, "http://127.0.0.1")
  const file = path.join(process.env.SITE, pathname === "/" ? "index.html" : pathname)
  fs.readFile(file, (error, body) => {
    response.writeHead(error ? 404 : 200, { "content-type": types[path.extname(file)] ?? "" })
    response.end(body)
  })
})

await once(server.listen(0, "127.0.0.1"), "listening")
const origin = `http://127.0.0.1:${server.address().port}`

const profile = fs.mkdtempSync(path.join(os.tmpdir(), "peel-"))
const waiting = []
let chromium, closed, session

async function start(extraFlags) {
  // It only ever loads this site, and can't have its sandbox in most containers.
  const flags = ["--headless", "--no-sandbox", "--remote-debugging-pipe", ...extraFlags]
  chromium = spawn(process.env.CHROME_PATH || "chromium", [...flags, `--user-data-dir=${profile}`], {
    stdio: ["ignore", "ignore", "ignore", "pipe", "pipe"],
    timeout: 240_000,
  })

  closed = once(chromium, "close")
  let unread = ""
  chromium.stdio[4].on("data", chunk => {
    const messages = (unread + chunk).split("\0")
    unread = messages.pop()
    for (const reply of messages.map(text => JSON.parse(text))) waiting[reply.id]?.(reply)
  })

  const { targetId } = await send("Target.createTarget", { url: "about:blank" })
  session = (await send("Target.attachToTarget", { targetId, flatten: true })).sessionId
}

// The browser gets no chance to write anything more.
export async function killAndRestart() {
  chromium.kill("SIGKILL")
  await closed
  await start([])
}

// Sends a command of the DevTools protocol, and waits for its answer.
export async function send(method, params, sessionId) {
  const reply = new Promise(resolve => waiting.push(resolve))
  chromium.stdio[3].write(JSON.stringify({ id: waiting.length - 1, method, params, sessionId }) + "\0")
  const { result, error } = await Promise.race([reply, closed.then(() => ({ error: "it closed" }))])
  assert.equal(error, undefined)
  return result
}

export const tab = (method, params) => send(method, params, session)

export async function read(expression) {
  const options = { expression, returnByValue: true, awaitPromise: true }
  return (await tab("Runtime.evaluate", options)).result.value
}

export async function until(condition) {
  const deadline = Date.now() + 60_000
  while (!(await read(condition))) {
    assert.ok(Date.now() < deadline, `never true: ${condition}`)
    await new Promise(resolve => setTimeout(resolve, 100))
  }
}

export async function passFrames(count) {
  for (let frame = 0; frame < count; frame++) await read("new Promise(requestAnimationFrame)")
}

// Sets off for an address, and doesn't wait for the page to open. The size is the one that it would
// have at a zoom of 100%.
export async function headFor(address, { width = 1280, height = 780, ratio = 1 } = {}) {
  const size = { width, height, deviceScaleFactor: ratio, mobile: false }
  await tab("Emulation.setDeviceMetricsOverride", size)
  await read("window.isOld = true")
  await tab("Page.navigate", { url: origin + address })
}

// A canvas is 300 wide until it's given a size.
export const untilDrawn = () => until(`!window.isOld && document.querySelector("#desk")?.width > 300`)

// Opens the page with whatever is saved.
export async function visit(address, screen) {
  await headFor(address, screen)
  await untilDrawn()
}

// Begins board 2. The old page is left first, since it saves as it goes.
export async function openDesk() {
  await tab("Page.navigate", { url: "about:blank" })
  await tab("Storage.clearDataForOrigin", { origin, storageTypes: "all" })
  await visit("/?board=2")
}

// Does some steps, and meanwhile runs `source` in each page before the page's own code.
export async function withPagesPreparedBy(source, steps) {
  await tab("Page.enable")
  const { identifier } = await tab("Page.addScriptToEvaluateOnNewDocument", { source })
  try {
    await steps()
  } finally {
    await tab("Page.removeScriptToEvaluateOnNewDocument", { identifier })
  }
}

export async function runTests(tests, flags = []) {
  await start(flags)
  for (const [title, test] of Object.entries(tests)) {
    try {
      await test()
      console.log(`ok: ${title}`)
    } catch (error) {
      console.log(`FAILED: ${title}\n${error.message}`)
      process.exitCode = 1
    }
  }

  // It may close before it has answered.
  await send("Browser.close").catch(() => {})
  await closed
  server.close()
  await fs.promises.rm(profile, { recursive: true, force: true, maxRetries: 10 })
}

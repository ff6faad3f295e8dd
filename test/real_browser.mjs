#!/usr/bin/env node
// Tries what a page test can't do, such as holding two mouse buttons, on the built site in Chromium.
import assert from "node:assert/strict"
import { spawn } from "node:child_process"
import { once } from "node:events"
import fs from "node:fs"
import http from "node:http"
import os from "node:os"
import path from "node:path"

const types = { ".html": "text/html", ".js": "text/javascript", ".css": "text/css" }
const server = http.createServer((request, response) => {
  const { pathname } = new URL(request.url, "http://127.0.0.1")
  const file = path.join(process.env.SITE, pathname === "/" ? "index.html" : pathname)
  fs.readFile(file, (error, body) => {
    response.writeHead(error ? 404 : 200, { "content-type": types[path.extname(file)] ?? "" })
    response.end(body)
  })
})

await once(server.listen(0, "127.0.0.1"), "listening")

// It only ever loads this site, and can't have its sandbox in most containers.
const profile = fs.mkdtempSync(path.join(os.tmpdir(), "peel-"))
const flags = ["--headless", "--no-sandbox", "--remote-debugging-pipe", `--user-data-dir=${profile}`]
const chromium = spawn(process.env.CHROME_PATH || "chromium", flags, {
  stdio: ["ignore", "ignore", "ignore", "pipe", "pipe"],
  timeout: 240_000,
})

const closed = once(chromium, "close")
const waiting = []
let unread = ""
chromium.stdio[4].on("data", chunk => {
  const messages = (unread + chunk).split("\0")
  unread = messages.pop()
  for (const reply of messages.map(text => JSON.parse(text))) waiting[reply.id]?.(reply)
})

// Sends a command of the DevTools protocol, and waits for its answer.
async function send(method, params, sessionId) {
  const reply = new Promise(resolve => waiting.push(resolve))
  chromium.stdio[3].write(JSON.stringify({ id: waiting.length - 1, method, params, sessionId }) + "\0")
  const { result, error } = await Promise.race([reply, closed.then(() => ({ error: "it closed" }))])
  assert.equal(error, undefined)
  return result
}

const { targetId } = await send("Target.createTarget", { url: "about:blank" })
const { sessionId } = await send("Target.attachToTarget", { targetId, flatten: true })
const tab = (method, params) => send(method, params, sessionId)

async function read(expression) {
  const options = { expression, returnByValue: true, awaitPromise: true }
  return (await tab("Runtime.evaluate", options)).result.value
}

async function until(condition) {
  const deadline = Date.now() + 60_000
  while (!(await read(condition))) {
    assert.ok(Date.now() < deadline, `never true: ${condition}`)
    await new Promise(resolve => setTimeout(resolve, 100))
  }
}

async function passFrames(count) {
  for (let frame = 0; frame < count; frame++) await read("new Promise(requestAnimationFrame)")
}

async function openDesk() {
  const size = { width: 1280, height: 780, deviceScaleFactor: 1, mobile: false }
  await tab("Emulation.setDeviceMetricsOverride", size)
  await read("window.isOld = true")
  await tab("Page.navigate", { url: `http://127.0.0.1:${server.address().port}/?board=2` })
  await until(`!window.isOld && document.querySelector("#desk")?.width === 1280`)
}

// The mouse keeps to a line across the board, and `x` is in desk units. Of `buttons`, 1 is the left,
// 2 is the right and 4 is the middle.
function mouse(type, x, button, buttons) {
  return tab("Input.dispatchMouseEvent", { type, x: x + 260, y: 377, button, buttons })
}

const peeled = () => read(`document.querySelector(".share").textContent`)
const isHolding = () => read(`document.querySelector(".is-holding") !== null`)

async function pullUpFlap() {
  await openDesk()
  await mouse("mousePressed", 0, "left", 1)
  for (let x = 30; x <= 150; x += 30) await mouse("mouseMoved", x, "left", 1)
  await passFrames(30)
  assert.ok(await isHolding())
}

async function expectNoPull(button, buttons) {
  const before = await peeled()
  await mouse("mouseMoved", 500, button, buttons)
  await passFrames(10)
  assert.deepEqual([await peeled(), await isHolding()], [before, false])
}

const tests = {
  async "the hand opens with the left button, though the right is still down"() {
    await pullUpFlap()
    await mouse("mousePressed", 150, "right", 3)
    await mouse("mouseReleased", 150, "left", 2)
    await expectNoPull("right", 2)
  },

  // A context menu, as from Control and a click on a Mac, keeps the release from the page.
  async "a mouse pulls just when its left button is down, whatever releases were reported"() {
    for (const [button, buttons] of [["none", 0], ["right", 2], ["middle", 4]]) {
      await pullUpFlap()
      await expectNoPull(button, buttons)
      await mouse("mouseReleased", 500, "left", 0)
    }

    await pullUpFlap()
    const before = await peeled()
    await mouse("mousePressed", 150, "right", 3)
    await mouse("mouseMoved", 300, "left", 3)
    await passFrames(10)
    assert.notEqual(await peeled(), before)
    await mouse("mouseReleased", 300, "left", 0)
  },
}

for (const [title, test] of Object.entries(tests)) {
  try {
    await test()
    console.log(`ok: ${title}`)
  } catch (error) {
    console.log(`FAILED: ${title}\n${error.message}`)
    process.exitCode = 1
  }
}

// It may close before it has answered.
await send("Browser.close").catch(() => {})
await closed
server.close()
await fs.promises.rm(profile, { recursive: true, force: true, maxRetries: 10 })

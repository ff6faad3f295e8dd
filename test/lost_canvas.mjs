#!/usr/bin/env node
// A page test can send the event for a restored canvas, but can't make the browser lose one.
import assert from "node:assert/strict"
import { openDesk, passFrames, read, runTests, send, until } from "./support/chromium.mjs"

// A canvas can only be lost if it's on a GPU, and this one is in software.
const gpu = [
  "--enable-gpu", "--use-angle=swiftshader", "--enable-unsafe-swiftshader", "--ignore-gpu-blocklist",
]

async function loseCanvases() {
  await read(`window.lost = new Set(document.querySelectorAll("canvas"))
    for (const canvas of lost) canvas.addEventListener("contextrestored", () => lost.delete(canvas))`)
  await send("Browser.crashGpuProcess")
  await until("lost.size === 0")
  await passFrames(5)
}

await runTests({
  async "the wood is still there after the graphics driver restarts"() {
    await openDesk()
    await passFrames(5)
    await loseCanvases()
    const pixel = `document.querySelector(".wood").getContext("2d").getImageData(50, 50, 1, 1)`
    assert.equal(await read(`${pixel}.data[3]`), 255)
  },
}, gpu)

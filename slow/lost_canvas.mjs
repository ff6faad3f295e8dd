#!/usr/bin/env node
// test/emptied_canvas.mjs only acts out a loss. This has the browser really lose its canvases.
import { expectAllBackAfter } from "../test/support/canvases.mjs"
import { read, runTests, send, until } from "../test/support/chromium.mjs"

// A canvas can only be lost if it's on a GPU, and this one is in software.
const gpu = [
  "--enable-gpu", "--use-angle=swiftshader", "--enable-unsafe-swiftshader", "--ignore-gpu-blocklist",
]

async function loseCanvases() {
  await read(`window.lost = new Set(document.querySelectorAll("canvas"))
    for (const canvas of lost) canvas.addEventListener("contextrestored", () => lost.delete(canvas))`)
  await send("Browser.crashGpuProcess")
  await until("lost.size === 0")
}

await runTests({
  async "every canvas shows what it did before the graphics driver restarted"() {
    await expectAllBackAfter(loseCanvases)
  },
}, gpu)

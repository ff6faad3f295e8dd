#!/usr/bin/env node
// A page test can send the event for a restored canvas, but can't make the browser lose one.
import assert from "node:assert/strict"
import { openDesk, passFrames, read, runTests, send, until, visit } from "./support/chromium.mjs"

// A canvas can only be lost if it's on a GPU, and this one is in software.
const gpu = [
  "--enable-gpu", "--use-angle=swiftshader", "--enable-unsafe-swiftshader", "--ignore-gpu-blocklist",
]

async function loseCanvases() {
  await read(`window.lost = new Set(document.querySelectorAll("canvas"))
    for (const canvas of lost) canvas.addEventListener("contextrestored", () => lost.delete(canvas))`)
  await send("Browser.crashGpuProcess")
  await until("lost.size === 0")
  await passFrames(5)
}

// The channels of each canvas's picture, shrunk to 16 by 10.
function thumbnails() {
  return read(`[...document.querySelectorAll("canvas")].flatMap(canvas => {
    const pen = new OffscreenCanvas(16, 10).getContext("2d", { willReadFrequently: true })
    pen.drawImage(canvas, 0, 0, 16, 10)
    return [...pen.getImageData(0, 0, 16, 10).data]
  })`)
}

await runTests({
  async "every canvas shows what it did before the graphics driver restarted"() {
    await openDesk()
    await passFrames(5)
    const before = await thumbnails()
    await loseCanvases()
    const pixel = `document.querySelector(".wood").getContext("2d").getImageData(50, 50, 1, 1)`
    assert.equal(await read(`${pixel}.data[3]`), 255)
    const after = await thumbnails()
    assert.equal(before.filter((channel, i) => channel !== after[i]).length, 0)
  },

  async "so does a scrap in the open album"() {
    await openDesk()
    const places = [{ seed: 3, cell_count: 380 * 270, shape: [[true, 380 * 270]] }, ...Array(11).fill(null)]
    const key = `Object.keys(localStorage).find(key => key.endsWith("album"))`
    await read(`localStorage.setItem(${key}, ${JSON.stringify(JSON.stringify({ places }))})`)
    await visit("/")
    await read(`document.querySelector(".open-album").click()`)
    await passFrames(5)
    const before = await thumbnails()
    await loseCanvases()
    assert.equal(before.length, 3 * 16 * 10 * 4)
    assert.deepEqual(await thumbnails(), before)
  },
}, gpu)

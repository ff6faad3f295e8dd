#!/usr/bin/env node
// A page test can send the event for a restored canvas, but can't make the browser lose one.
import assert from "node:assert/strict"
import { openDesk, passFrames, read, runTests, send, until } from "../test/support/chromium.mjs"

// A canvas can only be lost if it's on a GPU, and this one is in software.
const gpu = [
  "--enable-gpu", "--use-angle=swiftshader", "--enable-unsafe-swiftshader", "--ignore-gpu-blocklist",
]

async function loseCanvases() {
  await read(`window.lost = new Set(document.querySelectorAll("canvas"))
    for (const canvas of lost) canvas.addEventListener("contextrestored", () => lost.delete(canvas))`)
  await send("Browser.crashGpuProcess")
  await until("lost.size === 0")
  await passFrames(5)
}

// The channels of each canvas's picture, shrunk to 16 by 10.
function thumbnails() {
  return read(`[...document.querySelectorAll("canvas")].flatMap(canvas => {
    const pen = new OffscreenCanvas(16, 10).getContext("2d", { willReadFrequently: true })
    pen.drawImage(canvas, 0, 0, 16, 10)
    return [...pen.getImageData(0, 0, 16, 10).data]
  })`)
}

// The page reads the saved album whenever it comes back into sight.
async function openAlbumWithScrap() {
  const scrap = { seed: 3, cell_count: 380 * 270, shape: [[true, 380 * 270]] }
  const album = JSON.stringify({ places: [scrap, ...Array(11).fill(null)] })
  await read(`localStorage.setItem(Object.keys(localStorage).find(key => key.endsWith("album")), '${album}')
    document.dispatchEvent(new Event("visibilitychange", { bubbles: true }))
    document.querySelector(".open-album").click()`)
  await until(`document.querySelector(".place canvas")?.getContext("2d").getImageData(240, 180, 1, 1).data[3] === 255`)
}

await runTests({
  async "every canvas shows what it did before the graphics driver restarted"() {
    await openDesk()
    await openAlbumWithScrap()
    await passFrames(5)
    const before = await thumbnails()
    assert.equal(before.length, 3 * 16 * 10 * 4)
    await loseCanvases()
    const pixel = `document.querySelector(".wood").getContext("2d").getImageData(50, 50, 1, 1)`
    assert.equal(await read(`${pixel}.data[3]`), 255)
    const after = await thumbnails()
    assert.equal(before.filter((channel, i) => channel !== after[i]).length, 0)
  },
}, gpu)

// The check that's shared by the quick script and the slow one, which lose the canvases differently.
import assert from "node:assert/strict"
import { openDesk, passFrames, read, until } from "./chromium.mjs"
import { cellCount, store } from "./saves.mjs"

// The channels of each canvas's picture, shrunk to 16 by 10.
function thumbnails() {
  return read(`[...document.querySelectorAll("canvas")].map(canvas => {
    const pen = new OffscreenCanvas(16, 10).getContext("2d", { willReadFrequently: true })
    pen.drawImage(canvas, 0, 0, 16, 10)
    return [...pen.getImageData(0, 0, 16, 10).data]
  })`)
}

// The page reads the saved album whenever it comes back into sight.
async function openAlbumWithScrap() {
  const scrap = { seed: 3, cell_count: cellCount, shape: [[true, cellCount]] }
  await store("album", { places: [scrap, ...Array(11).fill(null)] })
  await read(`document.dispatchEvent(new Event("visibilitychange", { bubbles: true }))
    document.querySelector(".open-album").click()`)
  await until(`document.querySelector(".place canvas")?.getContext("2d").getImageData(240, 180, 1, 1).data[3] === 255`)
}

export async function expectAllBackAfter(loseCanvases) {
  await openDesk()
  await openAlbumWithScrap()
  await passFrames(5)
  const before = await thumbnails()
  assert.deepEqual(before.map(channels => channels.includes(255)), [true, true, true])
  await loseCanvases()
  await passFrames(5)
  const after = await thumbnails()
  const changed = ["wood", "desk", "album"].filter((_, i) => before[i].join() !== after[i].join())
  assert.deepEqual(changed, [])
  const pixel = `document.querySelector(".wood").getContext("2d").getImageData(50, 50, 1, 1)`
  assert.equal(await read(`${pixel}.data[3]`), 255)
}

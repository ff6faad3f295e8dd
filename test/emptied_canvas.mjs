#!/usr/bin/env node
// A page test can send the event for a restored canvas, but can't empty one. This does both, as a
// browser that has lost its canvases does. slow/lost_canvas.mjs waits for a real loss.
import assert from "node:assert/strict"
import { expectAllBackAfter } from "./support/canvases.mjs"
import { read, runTests, withPagesPreparedBy } from "./support/chromium.mjs"

// The pictures that are kept off the screen are lost too, so each is noted as it's made.
const notePens = `{
  const { getContext } = HTMLCanvasElement.prototype
  window.pens = new Set()
  HTMLCanvasElement.prototype.getContext = function (...options) {
    const pen = getContext.apply(this, options)
    pens.add(pen)
    return pen
  }
}`

async function emptyCanvases() {
  const emptiedOnScreen = await read(`{
    const lost = [...pens]
    for (const pen of lost) pen.reset()
    for (const pen of lost) pen.canvas.dispatchEvent(new Event("contextrestored"))
    lost.filter(pen => pen.canvas.isConnected).length
  }`)

  assert.equal(emptiedOnScreen, 3)
}

await runTests({
  async "the wood, the desk and the album come back after every canvas is emptied"() {
    await withPagesPreparedBy(notePens, () => expectAllBackAfter(emptyCanvases))
  },
})

#!/usr/bin/env node
// A page test has no real clock, so its browser never takes a touch for a long press.
import assert from "node:assert/strict"
import { openDesk, passFrames, read, runTests, tab, until, visit } from "./support/chromium.mjs"
import { boardWith, columns, pageWithout, store, stored } from "./support/saves.mjs"
import { mouse } from "./support/work.mjs"

const pieceCount = async () => (await stored("board")).piece_layers.length

// Every page has gone but for the same `count` lone cells, which begin at (2, 2).
async function openWithSpecks(count) {
  const spots = Array.from({ length: count }, (_, i) => (2 + 4 * Math.floor(i / 94)) * columns + 2 + 4 * (i % 94))
  await openDesk()
  await store("board", boardWith([0, 1, 2, 3, 4, 5].map(piece => pageWithout(piece, spots))))
  await visit("/")
  await passFrames(2)
}

const firstSpeck = [265, 111]

await runTests({
  // A browser that opens its menu for a long press cancels the touch.
  async "a finger may rest in a ring for longer than a long press"() {
    await openWithSpecks(1)
    await read(`addEventListener("contextmenu", event => window.hasMenu = !event.defaultPrevented)`)

    // Only a touch that's made from the mouse has long presses, and those events get no answer.
    await tab("Emulation.setEmitTouchEventsForMouse", { enabled: true })
    try {
      mouse("mousePressed", ...firstSpeck).catch(() => {})
      await until("window.hasMenu !== undefined")
      assert.deepEqual([await read("hasMenu"), await pieceCount()], [false, 6])
    } finally {
      mouse("mouseReleased", ...firstSpeck).catch(() => {})
      await until(`document.querySelector(".is-holding") === null`)
      await tab("Emulation.setEmitTouchEventsForMouse", { enabled: false })
    }

    assert.equal(await pieceCount(), 12)
  },

  // No page with more specks shows 95%. The limit is loose, since other tests run beside this one.
  async "a tap through six pages doesn't take long, among 5,130 rings"() {
    await openWithSpecks(5130)
    await read(`window.spent = 0
      for (const type of ["pointerdown", "pointerup"]) {
        addEventListener(type, () => spent -= performance.now(), true)
        addEventListener(type, () => spent += performance.now())
      }`)
    await mouse("mousePressed", ...firstSpeck)
    await mouse("mouseReleased", ...firstSpeck)
    const spent = await read("spent")
    console.log(`It took ${Math.round(spent)} ms, with the save.`)
    assert.equal(await pieceCount(), 12)
    assert.ok(spent < 10_000)
  },
})

#!/usr/bin/env node
// A page test has no real clock, so its browser never takes a touch for a long press.
import assert from "node:assert/strict"
import { openDesk, passFrames, read, runTests, tab, until, visit } from "./support/chromium.mjs"

const storedKey = `Object.keys(localStorage).find(key => key.endsWith("board"))`
const pieceCount = `JSON.parse(localStorage.getItem(${storedKey})).piece_layers.length`

// Every page has gone but for the same `count` lone cells, which begin at (2, 2).
async function openWithSpecks(count) {
  const spots = Array.from({ length: count }, (_, i) => (2 + 4 * Math.floor(i / 94)) * 380 + 2 + 4 * (i % 94))
  const piece_layers = [0, 1, 2, 3, 4, 5]
  const holes = piece_layers.map(piece => [
    ...spots.flatMap((spot, i) => [[piece, spot - (spots[i - 1] ?? -1) - 1], [null, 1]]),
    [piece, 380 * 270 - spots.at(-1) - 1],
  ])

  const place = { is_before_board: false, along: 0.5, across: 0.5 }
  const scraps = piece_layers.map(piece => ({ piece, heading: { x: 1, y: 0 }, place }))
  const save = JSON.stringify({ seed: 2, piece_layers, holes, flaps: [], scraps, ringed_layers: [] })
  await openDesk()
  await read(`localStorage.setItem(${storedKey}, ${JSON.stringify(save)})`)
  await visit("/")
  await passFrames(2)
}

// This is over the first speck.
function mouse(type) {
  const buttons = type === "mousePressed" ? 1 : 0
  return tab("Input.dispatchMouseEvent", { type, x: 265, y: 111, button: "left", buttons, clickCount: 1 })
}

await runTests({
  // A browser that opens its menu for a long press cancels the touch.
  async "a finger may rest in a ring for longer than a long press"() {
    await openWithSpecks(1)
    await read(`addEventListener("contextmenu", event => window.hasMenu = !event.defaultPrevented)`)

    // Only a touch that's made from the mouse has long presses, and those events get no answer.
    await tab("Emulation.setEmitTouchEventsForMouse", { enabled: true })
    try {
      mouse("mousePressed").catch(() => {})
      await until("window.hasMenu !== undefined")
      assert.deepEqual([await read("hasMenu"), await read(pieceCount)], [false, 6])
    } finally {
      mouse("mouseReleased").catch(() => {})
      await until(`document.querySelector(".is-holding") === null`)
      await tab("Emulation.setEmitTouchEventsForMouse", { enabled: false })
    }

    assert.equal(await read(pieceCount), 12)
  },

  // No page with more specks shows 95%. The limit is loose, since other tests run beside this one.
  async "a tap through six pages doesn't take long, among 5,130 rings"() {
    await openWithSpecks(5130)
    await read(`window.spent = 0
      for (const type of ["pointerdown", "pointerup"]) {
        addEventListener(type, () => spent -= performance.now(), true)
        addEventListener(type, () => spent += performance.now())
      }`)
    await mouse("mousePressed")
    await mouse("mouseReleased")
    const spent = await read("spent")
    console.log(`It took ${Math.round(spent)} ms, with the save.`)
    assert.equal(await read(pieceCount), 12)
    assert.ok(spent < 10_000)
  },
})

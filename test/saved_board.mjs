#!/usr/bin/env node
// A page test has no real clock, and can't kill the browser.
import assert from "node:assert/strict"
import { setTimeout as sleep } from "node:timers/promises"
import { killAndRestart, openDesk, passFrames, read, runTests, until, visit } from "./support/chromium.mjs"
import {
  boardWith, boardWithoutHerbal, columns, rescueCount, store, storeText, stored, storedText,
} from "./support/saves.mjs"
import { flick, herbalShare, shares } from "./support/work.mjs"

// Every page is torn into 76 wavy strips from top to bottom, which is far more edge than a hand
// leaves.
function shreddedSave() {
  const strips = 76
  const holes = [0, 1, 2, 3, 4, 5].map(layer => Array.from({ length: 270 * strips }, (_, i) => {
    const [row, strip] = [Math.floor(i / strips), i % strips]
    const sway = Math.round(2 * Math.sin(row / 3 + layer))
    return [layer * strips + strip, 5 + (strip === 0 ? sway : strip === strips - 1 ? -sway : 0)]
  }))

  const scraps = Array.from({ length: 60 }, (_, i) => ({
    piece: 7 * i,
    heading: { x: 0, y: 1 },
    place: { is_before_board: i % 2 === 0, along: i / 60, across: 0.5 },
  }))

  const piece_layers = Array.from({ length: 6 * strips }, (_, i) => Math.floor(i / strips))
  return boardWith(holes, { piece_layers, scraps })
}

// Each place has nearly a whole page, from a board of its own, with a comb for its top edge.
function largestAlbum() {
  const teeth = Array.from({ length: 12 * columns }, (_, i) => [i % 2 === 0, 1])
  const shape = [...teeth, [true, 258 * columns]]
  const places = Array.from({ length: 12 }, (_, i) => ({ seed: 100 + i, cell_count: 264 * columns, shape }))
  return { places }
}

await runTests({
  // The limits are loose, since other tests run beside this one. It prints what it measured.
  async "a board of 456 pieces comes back soon, and is saved again without a long wait"() {
    await openDesk()
    await store("board", shreddedSave())
    await visit("/")
    await passFrames(2)
    const opening = await read("performance.now()")
    assert.deepEqual(await shares(), Array(7).fill(100))

    await read(`addEventListener("pointerup", () => window.began = performance.now(), true)
      addEventListener("pointerup", () => window.saving = performance.now() - began)`)
    const before = await storedText("board")
    await flick([114, 376], [1160, 376])
    const saving = await read("saving")
    assert.ok(before !== await storedText("board"))
    console.log(`It opened in ${Math.round(opening)} ms, and saved in ${Math.round(saving)} ms.`)
    assert.ok(opening < 30_000 && saving < 1000)
  },

  async "the largest album comes back soon, is painted, and doesn't hold up a save"() {
    await openDesk()
    await store("album", largestAlbum())
    await visit("/")
    await passFrames(2)
    const opening = await read("performance.now()")
    await read(`addEventListener("pointerup", () => window.began = performance.now(), true)
      addEventListener("pointerup", () => window.saving = performance.now() - began)`)
    await flick([260, 377], [1160, 377])
    const saving = await read("saving")

    const clicked = await read(`document.querySelector(".open-album").click(), performance.now()`)
    await until(`[...document.querySelectorAll(".place canvas")]
      .filter(canvas => canvas.getContext("2d").getImageData(240, 180, 1, 1).data[3] === 255).length === 12`)
    const painting = await read("performance.now()") - clicked
    const [opened, saved, painted] = [opening, saving, painting].map(Math.round)
    console.log(`It opened in ${opened} ms, saved in ${saved} ms, and was painted in ${painted} ms.`)
    assert.ok(opening < 30_000 && saving < 1000 && painting < 30_000)
  },

  async "a rescue outlasts its board and a killed browser"() {
    await openDesk()
    await store("board", boardWithoutHerbal)
    await visit("/")
    await storeText("board", "nonsense")
    await visit("/")
    assert.equal(rescueCount(await stored("album")), 2)
    await sleep(2000)
    await killAndRestart()
    await visit("/")
    await read(`document.querySelector(".open-album").click()`)
    await until(`document.querySelectorAll(".place canvas").length === 2`)
    assert.equal(rescueCount(await stored("album")), 2)
  },

  async "what was let go of two seconds ago outlasts a killed browser"() {
    await openDesk()
    const fresh = await herbalShare()
    await flick([260, 377], [1160, 377])
    const peeled = await herbalShare()
    assert.ok(peeled > fresh)
    await sleep(2000)
    await killAndRestart()
    await visit("/?board=2")
    await until(`parseInt(document.querySelector(".share").textContent) === ${peeled}`)
  },
})

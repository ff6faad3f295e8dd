#!/usr/bin/env node
// Kills the browser, and makes a stroke as the page opens again. Each try has to wait for the browser
// to write the older board to its disk.
import assert from "node:assert/strict"
import { setTimeout as sleep } from "node:timers/promises"
import {
  headFor, killAndRestart, openDesk, read, runTests, tab, untilDrawn, visit,
} from "../test/support/chromium.mjs"
import { expectStillHas, savedWork } from "../test/support/saves.mjs"
import { click, flick, herbalShare, mouse, pressKey, tearFiveStrips } from "../test/support/work.mjs"

async function pullSlowly(y, from, to) {
  await mouse("mousePressed", from, y)
  for (let x = from; x >= to; x -= 15) {
    await mouse("mouseMoved", x, y)
    await sleep(50)
  }
}

async function rescueSnail() {
  await pressKey("s")
  for (const y of [216, 278]) {
    await pullSlowly(y, 1010, 890)
    await mouse("mouseReleased", 890, y)
  }

  await pressKey("f")
  await pullSlowly(247, 1025, 740)
  await mouse("mouseReleased", 10, 500)
}

// Returns what was saved before the crash, once that has been found after it.
async function crashAndStroke(work, delay, slowness) {
  await killAndRestart()
  await openDesk()
  await sleep(7000)
  await work()
  const before = await savedWork()
  await sleep(4000)
  await killAndRestart()
  await tab("Emulation.setCPUThrottlingRate", { rate: slowness })
  await headFor("/")
  await sleep(delay)
  await flick([1020, 206], [260, 206])
  await untilDrawn()
  await sleep(3000)
  await expectStillHas(before)
  await visit("/")
  await expectStillHas(before)
  return before
}

const tests = {}
for (const slowness of [1, 4]) {
  for (const delay of [400, 900, 1400]) {
    tests[`five strips outlast a stroke at ${delay} ms, at 1/${slowness} of the speed`] = async () => {
      await crashAndStroke(tearFiveStrips, delay, slowness)
      assert.ok(await herbalShare() >= 16)
    }
  }
}

await runTests({
  ...tests,

  async "a rescue outlasts an early stroke, and then a new board"() {
    const before = await crashAndStroke(rescueSnail, 900, 1)
    assert.equal(await read(`document.querySelector(".mark").title`), "Snail: rescued")
    assert.ok(before.album.places[0] !== null)
    await click("New board")
    await click("Begin")
    await visit("/")
    const after = await savedWork()
    assert.notEqual(after.board.seed, 2)
    assert.deepEqual(after.album, before.album)
  },
})

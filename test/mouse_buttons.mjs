#!/usr/bin/env node
// A page test can't hold two of a mouse's buttons, or leave out a release.
import assert from "node:assert/strict"
import { openDesk, passFrames, read, runTests, tab } from "./support/chromium.mjs"
import { herbalShare, mouse } from "./support/work.mjs"

// The mouse keeps to a line across the middle of the board.
const y = 377

const isHolding = () => read(`document.querySelector(".is-holding") !== null`)

async function pullUpFlap() {
  await openDesk()
  await mouse("mousePressed", 260, y)
  for (let x = 290; x <= 410; x += 30) await mouse("mouseMoved", x, y)
  await passFrames(30)
  assert.ok(await isHolding())
}

async function expectNoPull(button, buttons) {
  const before = await herbalShare()
  await mouse("mouseMoved", 760, y, button, buttons)
  await passFrames(10)
  assert.deepEqual([await herbalShare(), await isHolding()], [before, false])
}

await runTests({
  async "the hand opens with the left button, though the right is still down"() {
    await pullUpFlap()
    await mouse("mousePressed", 410, y, "right", 3)
    await mouse("mouseReleased", 410, y, "left", 2)
    await expectNoPull("right", 2)
  },

  // A context menu, as from Control and a click on a Mac, keeps the release from the page.
  async "a mouse pulls just when its left button is down, whatever releases were reported"() {
    for (const [button, buttons] of [["none", 0], ["right", 2], ["middle", 4]]) {
      await pullUpFlap()
      await expectNoPull(button, buttons)
      await mouse("mouseReleased", 760, y)
    }

    await pullUpFlap()
    const before = await herbalShare()
    await mouse("mousePressed", 410, y, "right", 3)
    await mouse("mouseMoved", 560, y, "left", 3)
    await passFrames(10)
    assert.notEqual(await herbalShare(), before)
    await mouse("mouseReleased", 560, y)
  },
})

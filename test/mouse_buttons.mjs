#!/usr/bin/env node
// A page test can't hold two of a mouse's buttons, or leave out a release.
import assert from "node:assert/strict"
import { openDesk, passFrames, read, runTests, tab } from "./support/chromium.mjs"

// The mouse keeps to a line across the board, and `x` is in desk units. Of `buttons`, 1 is the left,
// 2 is the right and 4 is the middle.
function mouse(type, x, button, buttons) {
  return tab("Input.dispatchMouseEvent", { type, x: x + 260, y: 377, button, buttons })
}

const peeled = () => read(`document.querySelector(".share").textContent`)
const isHolding = () => read(`document.querySelector(".is-holding") !== null`)

async function pullUpFlap() {
  await openDesk()
  await mouse("mousePressed", 0, "left", 1)
  for (let x = 30; x <= 150; x += 30) await mouse("mouseMoved", x, "left", 1)
  await passFrames(30)
  assert.ok(await isHolding())
}

async function expectNoPull(button, buttons) {
  const before = await peeled()
  await mouse("mouseMoved", 500, button, buttons)
  await passFrames(10)
  assert.deepEqual([await peeled(), await isHolding()], [before, false])
}

await runTests({
  async "the hand opens with the left button, though the right is still down"() {
    await pullUpFlap()
    await mouse("mousePressed", 150, "right", 3)
    await mouse("mouseReleased", 150, "left", 2)
    await expectNoPull("right", 2)
  },

  // A context menu, as from Control and a click on a Mac, keeps the release from the page.
  async "a mouse pulls just when its left button is down, whatever releases were reported"() {
    for (const [button, buttons] of [["none", 0], ["right", 2], ["middle", 4]]) {
      await pullUpFlap()
      await expectNoPull(button, buttons)
      await mouse("mouseReleased", 500, "left", 0)
    }

    await pullUpFlap()
    const before = await peeled()
    await mouse("mousePressed", 150, "right", 3)
    await mouse("mouseMoved", 300, "left", 3)
    await passFrames(10)
    assert.notEqual(await peeled(), before)
    await mouse("mouseReleased", 300, "left", 0)
  },
})

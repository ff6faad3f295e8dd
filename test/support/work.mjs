// Does some work on the page, and reads back what it says. Points are in CSS pixels, and in the
// window that `openDesk` gives, the board runs from (260, 106) to (1020, 646).
import assert from "node:assert/strict"
import { read, tab, until } from "./chromium.mjs"

// `button` is the one that the event is about. `buttons` adds up those that are down: 1 for the left,
// 2 for the right and 4 for the middle.
export function mouse(type, x, y, button = "left", buttons = type === "mouseReleased" ? 0 : 1) {
  return tab("Input.dispatchMouseEvent", { type, x, y, button, buttons, clickCount: 1 })
}

export async function flick(from, to) {
  await mouse("mousePressed", ...from)
  await mouse("mouseMoved", ...to)
  await mouse("mouseReleased", ...to)
}

export async function pressKey(key) {
  for (const type of ["keyDown", "keyUp"]) await tab("Input.dispatchKeyEvent", { type, key })
}

const button = label => `[...document.querySelectorAll("button")].find(it => it.textContent === "${label}")`

export async function click(label) {
  await until(`!!${button(label)}`)
  await read(`${button(label)}.click()`)
}

export const shares = () => read(`[...document.querySelectorAll(".share")].map(it => parseInt(it.textContent))`)
export const herbalShare = async () => (await shares())[0]

export const notices = () => read(`[...document.querySelectorAll(".toast")].map(it => it.textContent.replace("×", "").trim())`)

// This takes the herbal of a new board 2 from 9% to 16%.
export async function tearFiveStrips() {
  for (const y of [306, 346, 386, 426, 466]) await flick([260, y], [1160, y])
  assert.equal(await herbalShare(), 16)
}

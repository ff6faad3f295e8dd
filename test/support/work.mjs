// Does some work on the page, and reads back what has been saved of it. Points are in CSS pixels.
import assert from "node:assert/strict"
import { read, tab, until } from "./chromium.mjs"

export function mouse(type, x, y) {
  const buttons = type === "mouseReleased" ? 0 : 1
  return tab("Input.dispatchMouseEvent", { type, x, y, button: "left", buttons, clickCount: 1 })
}

export async function flick(from, to) {
  await mouse("mousePressed", ...from)
  await mouse("mouseMoved", ...to)
  await mouse("mouseReleased", ...to)
}

export async function pressKey(key) {
  for (const type of ["keyDown", "keyUp"]) await tab("Input.dispatchKeyEvent", { type, key })
}

const button = label => `[...document.querySelectorAll("button")].find(it => it.textContent === "${label}")`

export async function click(label) {
  await until(`!!${button(label)}`)
  await read(`${button(label)}.click()`)
}

export const herbalShare = () => read(`parseInt(document.querySelector(".share").textContent)`)

const keyOf = name => `Object.keys(localStorage).find(key => key.endsWith("${name}"))`

export const store = (name, value) =>
  read(`localStorage.setItem(${keyOf(name)}, ${JSON.stringify(JSON.stringify(value))})`)

export async function savedWork() {
  const [board, album] = await Promise.all(["board", "album"].map(name => read(`localStorage[${keyOf(name)}]`)))
  return { board: JSON.parse(board), album: JSON.parse(album) }
}

const takers = board => board.holes.flat().flatMap(([piece, count]) => Array(count).fill(piece))

// More may have been peeled since.
export async function expectStillHas({ board, album }) {
  const now = await savedWork()
  const takersNow = takers(now.board)
  const stuckAgain = takers(board).filter((piece, cell) => piece !== null && takersNow[cell] !== piece)
  assert.equal(now.board.seed, board.seed)
  assert.equal(stuckAgain.length, 0, `${stuckAgain.length} cells are stuck again`)
  assert.ok(board.scraps.every(scrap => now.board.scraps.some(it => it.piece === scrap.piece)))
  assert.deepEqual(now.album, album)
}

// Writes saves by hand, and reads back what the page has saved. The two texts are named "board" and
// "album".
import assert from "node:assert/strict"
import { read } from "./chromium.mjs"

export const columns = 380
export const cellCount = columns * 270

// Stet puts a prefix of its own on each key, so the page has to have saved once already.
export const keyOf = name => read(`Object.keys(localStorage).find(key => key.endsWith("${name}"))`)

export const storedText = async name => read(`localStorage[${JSON.stringify(await keyOf(name))}]`)

export async function storeText(name, text) {
  await read(`localStorage.setItem(...${JSON.stringify([await keyOf(name), text])})`)
}

export const stored = async name => JSON.parse(await storedText(name))
export const store = (name, value) => storeText(name, JSON.stringify(value))

// The runs of a page that one piece has taken, apart from the cells that are `left`, in their order.
export const pageWithout = (piece, left = []) => [
  ...left.flatMap((spot, i) => [[piece, spot - (left[i - 1] ?? -1) - 1], [null, 1]]),
  [piece, cellCount - (left.at(-1) ?? -1) - 1],
]

// A save of board 2. `pages` has the runs of the top pages, and the rest are whole. Each has come off
// as one scrap, unless `fields` says otherwise.
export function boardWith(pages, fields = {}) {
  const place = { is_before_board: false, along: 0.5, across: 0.5 }
  return {
    seed: 2,
    piece_layers: pages.map((_, layer) => layer),
    holes: [...pages, ...Array(6 - pages.length).fill([[null, cellCount]])],
    flaps: [],
    scraps: pages.map((_, piece) => ({ piece, heading: { x: 1, y: 0 }, place })),
    ringed_layers: [],
    ...fields,
  }
}

// The herbal has come off whole, which rescues two creatures.
export const boardWithoutHerbal = boardWith([pageWithout(0)])

export const savedWork = async () => ({ board: await stored("board"), album: await stored("album") })

export const rescueCount = album => album.places.filter(Boolean).length

const takers = board => board.holes.flat().flatMap(([piece, count]) => Array(count).fill(piece))

// More may have been peeled since.
export async function expectStillHas({ board, album }) {
  const now = await savedWork()
  const takersNow = takers(now.board)
  const stuckAgain = takers(board).filter((piece, cell) => piece !== null && takersNow[cell] !== piece)
  assert.equal(now.board.seed, board.seed)
  assert.equal(stuckAgain.length, 0, `${stuckAgain.length} cells are stuck again`)
  assert.ok(board.scraps.every(scrap => now.board.scraps.some(it => it.piece === scrap.piece)))
  assert.deepEqual(now.album, album)
}

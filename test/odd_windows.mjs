#!/usr/bin/env node
// A page test can't zoom, so its window is always a whole number of CSS pixels.
import assert from "node:assert/strict"
import { openDesk, read, runTests, tab, until, visit } from "./support/chromium.mjs"
import { boardWith, columns, pageWithout, store } from "./support/saves.mjs"
import { flick, herbalShare, mouse } from "./support/work.mjs"

async function setZoom(zoom) {
  await tab("Page.navigate", { url: "chrome://settings" })
  await until("!!window.chrome?.settingsPrivate")
  await read(`chrome.settingsPrivate.setDefaultZoom(${zoom})`)
}

// The herbal is all gone but for the cells (20, 20) and (360, 250).
async function saveTwoRings() {
  if (await read("location.protocol") !== "http:") await openDesk()
  const herbal = pageWithout(0, [20 * columns + 20, 250 * columns + 360])
  await store("board", boardWith([herbal], { ringed_layers: [0] }))
}

// Where the blue of each ring is seen, in CSS pixels. One is in each half of the canvas.
function ringsAsDrawn() {
  const canvas = document.querySelector("#desk"), box = canvas.getBoundingClientRect()
  const { data, width, height } = canvas.getContext("2d").getImageData(0, 0, canvas.width, canvas.height)
  const halves = [[], []]
  for (let i = 0; i < width * height; i++) {
    if (data[4 * i] > 110 || data[4 * i + 1] < 180 || data[4 * i + 2] < 220) continue
    const [x, y] = [(i % width + 0.5) / width, (Math.floor(i / width) + 0.5) / height]
    halves[Math.round(x)].push([x * box.width, y * box.height])
  }

  return halves.map(points => {
    const mean = of => points.reduce((sum, point) => sum + of(...point), 0) / points.length
    const [x, y] = [mean(x => x), mean((_, y) => y)]

    // This is the ellipse that fits best, by least squares.
    const moment = (i, j) => mean((across, down) => (across - x) ** i * (down - y) ** j)
    const shared = moment(4, 0) * moment(0, 4) - moment(2, 2) ** 2
    const width = 2 * Math.sqrt(shared / (moment(2, 0) * moment(0, 4) - moment(0, 2) * moment(2, 2)))
    const height = 2 * Math.sqrt(shared / (moment(0, 2) * moment(4, 0) - moment(2, 0) * moment(2, 2)))
    return { x, y, width, height }
  })
}

async function roundRings() {
  const rings = await read(`(${ringsAsDrawn})()`)
  for (const { width, height } of rings) {
    assert.ok(Math.abs(width - height) <= 1, `a ring is ${width} by ${height}`)
  }

  return rings
}

const tests = {}
for (const [zoom, width, height, ratio] of [
  [1.1, 1366, 550, 1], [2, 1920, 999, 1], [2, 1519, 1200, 1], [1, 5120, 1440, 2], [1, 4400, 1200, 2],
]) {
  tests[`clicks pick both specks at ${width} by ${height}, zoom ${zoom} and ratio ${ratio}`] = async () => {
    await saveTwoRings()
    await setZoom(zoom)
    await visit("/", { width, height, ratio })
    for (const { x, y } of await roundRings()) await flick([x, y], [x, y])
    assert.equal(await herbalShare(), 100)
  }
}

// The press is cut short, so that it picks nothing.
async function isInRing(x, y) {
  await mouse("mousePressed", x, y)
  const remark = await read(`document.querySelector(".remark").textContent`)
  await read(`dispatchEvent(new Event("blur"))`)
  await mouse("mouseReleased", x, y)
  return remark.includes("pick the speck off")
}

// A tap counts as far as the outside of a ring's line, which is 4.5 pixels wide. One ring is tried
// at its top and its left, and the other at its bottom and its right.
async function expectPressesToLand() {
  for (const [i, { x, y, width }] of (await roundRings()).entries()) {
    for (const by of [-1, 1]) {
      const away = (width / 2 + 2.25 + by) * (i === 0 ? -1 : 1)
      assert.deepEqual([await isInRing(x + away, y), await isInRing(x, y + away)], [by < 0, by < 0])
    }
  }
}

let seed = 1
function between(low, high) {
  seed = seed * 48_271 % 0x7fff_ffff
  return low + (high - low) * seed / 0x7fff_ffff
}

// These are in CSS pixels. The layout changes at the first three, and the last is larger than a
// canvas can be.
const drawnSizes = () => [
  [between(800, 1400), between(499, 500)],
  [between(759, 760), between(500, 900)],
  [between(639, 640), between(360, 490)],
  [between(330, 2000), between(400, 1200)],
  seed % 2 === 0 ? [between(4200, 9000), between(400, 600)] : [between(400, 600), between(4200, 9000)],
]

for (const [zoom, ratio] of [[0.8, 2], [1.1, 1], [1.75, 2], [3, 1]]) {
  tests[`presses land within a pixel of round rings, at zoom ${zoom} and ratio ${ratio}`] = async () => {
    await saveTwoRings()
    await setZoom(zoom)
    for (const size of drawnSizes()) {
      const [width, height] = size.map(length => Math.round(length * zoom))
      await visit("/", { width, height, ratio })
      await expectPressesToLand().catch(error => assert.fail(`At ${width} by ${height}: ${error.message}`))
    }
  }
}

// The rings are 460 desk units apart, and halfway between them is 1 below the board's middle.
tests["the board is midway between the bars, in a window that's between two layouts"] = async () => {
  await saveTwoRings()
  await setZoom(3)
  for (const [width, height] of [[2700, 1498], [1200, 1499], [2278, 1800], [1918, 1200], [1919, 1200]]) {
    await visit("/", { width, height })
    const [first, second] = await roundRings()
    const midway = await read(`(document.querySelector("header").getBoundingClientRect().bottom
      + document.querySelector("footer").getBoundingClientRect().top) / 2`)
    const off = (first.y + second.y) / 2 - (second.y - first.y) / 460 - midway
    assert.ok(Math.abs(off) <= 1, `At ${width} by ${height} it's ${off} off.`)
  }
}

await runTests(tests)

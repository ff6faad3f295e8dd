#!/usr/bin/env node
// A killed browser forgets what it last put in localStorage, and the page has that back from
// IndexedDB. This acts that out on a disk that's as slow as it likes, and meanwhile does all that a
// person could. slow/killed_browser.mjs has real crashes.
import assert from "node:assert/strict"
import { setTimeout as sleep } from "node:timers/promises"
import {
  headFor, openDesk, passFrames, read, runTests, until, untilDrawn, visit, withPagesPreparedBy,
} from "./support/chromium.mjs"
import {
  boardWithoutHerbal, expectStillHas, keyOf, rescueCount, savedWork, store,
} from "./support/saves.mjs"
import { flick, herbalShare, notices, pressKey } from "./support/work.mjs"

// Returns what localStorage had before.
async function saveNewerWork() {
  await openDesk()
  await sleep(500)
  const older = await read("({ ...localStorage })")
  await store("board", boardWithoutHerbal)
  await visit("/")
  await passFrames(2)
  await sleep(2000)
  return older
}

// An upgrade that never ends keeps everyone else out of a database, until it's called off.
async function openAfterCrash(address, left) {
  const source = `localStorage.clear()
    Object.assign(localStorage, ${JSON.stringify(left)})
    for (const { name, version } of ${JSON.stringify(await read("indexedDB.databases()"))}) {
      indexedDB.open(name, version + 1).onupgradeneeded = ({ target }) => {
        const busy = target.result.createObjectStore("busy")
        const spin = () => window.isDiskFree ? target.transaction.abort() : busy.count().onsuccess = spin
        spin()
      }
    }`

  await withPagesPreparedBy(source, async () => {
    await headFor(address)
    await until(`!window.isOld && document.querySelector("h1") !== null`)
  })
}

async function doEverything() {
  await flick([1020, 206], [260, 206])
  for (const key of ["s", "f", "Tab", " ", "ArrowLeft", " ", "a", "Escape"]) await pressKey(key)
  await flick([260, 377], [400, 377])
  await read(`for (const type of ["visibilitychange", "blur", "resize"]) dispatchEvent(new Event(type))`)
  await passFrames(2)
}

async function withUnreadableSaves(stored) {
  return { ...stored, [await keyOf("board")]: "nonsense", [await keyOf("album")]: "nonsense" }
}

const crashes = {
  "an older board": ["/", older => older],
  "nothing, and the address asks for another board": ["/?board=7", () => ({})],
  "a board and an album that can't be read": ["/", withUnreadableSaves],
}

await runTests(Object.fromEntries(Object.entries(crashes).map(([title, [address, leftOf]]) => [
  `nothing that's done as the page opens loses work, when a crash has left ${title}`,
  async () => {
    const older = await saveNewerWork()
    const work = await savedWork()
    assert.equal(rescueCount(work.album), 2)
    await openAfterCrash(address, await leftOf(older))
    await doEverything()
    await read("window.isDiskFree = true")
    await untilDrawn()
    await sleep(500)
    await expectStillHas(work)
    assert.equal(await herbalShare(), 100)
    assert.deepEqual(await notices(), [])
    assert.equal(await read(`document.body.textContent.includes("Begin board 7?")`), address !== "/")
    await visit("/")
    await expectStillHas(work)
  },
])))

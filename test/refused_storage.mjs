#!/usr/bin/env node
// A page test can fill all of the storage, but can't have the browser refuse just a part of it.
import assert from "node:assert/strict"
import { openDesk, passFrames, runTests, visit, withPagesPreparedBy } from "./support/chromium.mjs"
import { stored } from "./support/saves.mjs"
import { herbalShare, notices, tearFiveStrips } from "./support/work.mjs"

const refuse = `throw new DOMException("It's refused.", "SecurityError")`
const noDatabase = `IDBFactory.prototype.open = () => { ${refuse} }`

const noStorage = `${noDatabase}
  for (const name of ["localStorage", "sessionStorage"]) {
    Object.defineProperty(window, name, { get() { ${refuse} } })
  }`

const noAlbum = `{
  const { setItem } = Storage.prototype
  Storage.prototype.setItem = function (key, text) {
    if (text.startsWith('{"places":')) ${refuse}
    setItem.call(this, key, text)
  }
}`

async function expectPeelingWith(expectedNotices) {
  await openDesk()
  await tearFiveStrips()
  await passFrames(2)
  assert.deepEqual(await notices(), expectedNotices)
}

async function expectWorkAfterReload() {
  await visit("/")
  assert.deepEqual([(await stored("board")).seed, await herbalShare()], [2, 16])
}

await runTests({
  async "with no database, the board is peeled and saved, and there's no notice"() {
    await withPagesPreparedBy(noDatabase, async () => {
      await expectPeelingWith([])
      await expectWorkAfterReload()
      assert.deepEqual(await notices(), [])
    })
  },

  async "with no storage at all, the board is peeled, and one notice says that it isn't saved"() {
    await withPagesPreparedBy(noStorage, async () => {
      await expectPeelingWith(["This browser won’t save your board, but you can go on peeling."])
    })
  },

  async "if only the album is refused, one notice says so, and the board is saved"() {
    await withPagesPreparedBy(noAlbum, async () => {
      await expectPeelingWith(["This browser won’t save your album, but you can go on peeling."])
      await expectWorkAfterReload()
    })
  },
})

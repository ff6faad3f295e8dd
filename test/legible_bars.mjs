#!/usr/bin/env node
// A page test can read a canvas's pixels, but not those of the text that lies over it.
import assert from "node:assert/strict"
import { openDesk, passFrames, read, runTests, tab } from "./support/chromium.mjs"

function luminance(channels) {
  const [r, g, b] = channels.map(it => it <= 10 ? it / 3294 : ((it / 255 + 0.055) / 1.055) ** 2.4)
  return 0.2126 * r + 0.7152 * g + 0.0722 * b
}

// The contrast between an element's text and the palest pixel behind it.
async function contrastOf(selector) {
  const { color, clip } = await read(`{
    const element = document.querySelector("${selector}"), { color } = getComputedStyle(element)
    const { x, y, width, height } = element.getBoundingClientRect()
    element.style.color = "transparent"
    ;({ color, clip: { x, y, width, height, scale: 1 } })
  }`)

  const { data } = await tab("Page.captureScreenshot", { clip })
  const pixels = await read(`(async () => {
    const image = await createImageBitmap(new Blob([Uint8Array.from(atob("${data}"), c => c.charCodeAt())]))
    const pen = new OffscreenCanvas(image.width, image.height).getContext("2d")
    pen.drawImage(image, 0, 0)
    return [...pen.getImageData(0, 0, image.width, image.height).data]
  })()`)

  let palest = 0
  for (let i = 0; i < pixels.length; i += 4) palest = Math.max(palest, luminance(pixels.slice(i, i + 3)))
  return (luminance(color.match(/\d+/g).map(Number)) + 0.05) / (palest + 0.05)
}

await runTests({
  async "the title and the advice can be read over white, which is paler than any flap"() {
    await openDesk()
    await passFrames(5)
    await read(`document.querySelector("#desk").style.background = "white"`)
    for (const selector of ["h1", ".remark"]) {
      const contrast = await contrastOf(selector)
      assert.ok(contrast >= 4.5, `${selector} has a contrast of ${contrast}`)
    }
  },
})

#!/usr/bin/env node
// Makes the largest GIFs in a real browser, with its real worker, while the page goes on playing.
import assert from "node:assert/strict"
import { until, withTab } from "./chromium.mjs"

const wheels = count => Array(count).fill("wheel").join("-")

await withTab(async tab => {
  for (const [link, width, height] of [
    ["?parts=wheel-screw-wheel-boot-wheel&loop=8&crowd=downpour&no=5&shape=wide", 960, 540],

    // Of all that have been tried, the first took the most time, and the last the most bytes.
    [`?parts=${wheels(12)}&loop=8&crowd=downpour&no=5&shape=tall`, 540, 960],
    [`?parts=${wheels(8)}&loop=8&crowd=downpour&inks=blueprint&no=260&shape=tall`, 540, 960],
    [`?parts=${wheels(7)}&loop=8&crowd=downpour&inks=blueprint&no=7664&shape=tall`, 540, 960],
  ]) {
    await tab.visit(link)

    // A canceled one mustn't turn up later, or slow the next one down.
    await tab.click("Save GIF")
    await until("progress", 30, () => tab.run(() => document.querySelector("progress")?.value > 0))
    await tab.click("Cancel")

    const start = Date.now()
    const { bytes } = await tab.saveGif()
    const seconds = (Date.now() - start) / 1000
    const frames = await tab.run(async base64 => {
      const data = Uint8Array.from(atob(base64), letter => letter.charCodeAt(0))
      const gif = new ImageDecoder({ data, type: "image/gif" })
      await gif.tracks.ready
      return gif.tracks.selectedTrack.frameCount
    }, bytes.toString("base64"))

    console.log(`${link}: ${bytes.length} bytes in ${seconds} s`)
    assert.deepEqual([bytes.readUInt16LE(6), bytes.readUInt16LE(8), frames], [width, height, 200])
    assert(bytes.length < 10_000_000 && seconds < 30)
    assert.equal(tab.downloads.length, 0)
  }
})

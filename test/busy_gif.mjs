// Makes a busy GIF in a real browser, with its real worker, while the page goes on playing.
// largest_gifs.mjs and slowest_gifs.mjs check two each. They're separate only because a script in
// test/ should take under a minute, and all four together take longer.
import assert from "node:assert/strict"
import { until } from "./chromium.mjs"
import { decodeGif } from "./in_page.mjs"

export const wheels = count => Array(count).fill("wheel").join("-")

export async function checkBusyGif(tab, link, width, height) {
  await tab.visit(link)

  // A canceled one mustn't turn up later, or slow the next one down.
  await tab.click("Save GIF")
  await until("progress", 30, () => tab.run(() => document.querySelector("progress")?.value > 0))
  await tab.click("Cancel")

  const start = Date.now()
  const { bytes } = await tab.saveGif()
  const seconds = (Date.now() - start) / 1000
  const frames = await tab.run(async base64 => {
    const gif = await decodeGif(base64)
    return gif.tracks.selectedTrack.frameCount
  }, bytes.toString("base64"))

  console.log(`${link}: ${bytes.length} bytes in ${seconds} s`)
  assert.deepEqual([bytes.readUInt16LE(6), bytes.readUInt16LE(8), frames], [width, height, 200])
  assert(bytes.length < 10_000_000 && seconds < 30)
  assert.equal(tab.downloads.length, 0)
}

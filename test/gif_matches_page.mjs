#!/usr/bin/env node
// Chromium's own decoder plays a saved GIF, and its frames are compared with pictures of the page.
import assert from "node:assert/strict"
import { withTab } from "./chromium.mjs"
import { decodeGif, fromBase64, slide } from "./in_page.mjs"

// This and the next two run in the page.
async function openGif(base64) {
  window.gif = await decodeGif(base64)
  const { image } = await gif.decode()
  const { frameCount, repetitionCount } = gif.tracks.selectedTrack
  return [image.displayWidth, image.displayHeight, frameCount, image.duration, `${repetitionCount}`]
}

// Stops the print at a moment, and shows a copy of it in the corner, at the GIF's size.
async function showMoment(moment, width, height) {
  slide("Moment in the loop", moment)
  await new Promise(drawn => requestAnimationFrame(() => requestAnimationFrame(drawn)))
  document.querySelector("body > .picture")?.remove()
  const copy = document.querySelector(".picture").cloneNode(true)
  copy.classList.remove("growing")
  copy.style.cssText = `position: fixed; inset: 0; width: ${width}px; height: ${height}px`
  document.body.append(copy)
}

// Counts the pixels that plainly differ, in the scene and in the caption, and those in flat areas
// that differ at all.
async function compare(frameIndex, screenshot, width, height) {
  const pixelsOf = image => {
    const pen = new OffscreenCanvas(width, height).getContext("2d")
    pen.drawImage(image, 0, 0)
    return new Uint32Array(pen.getImageData(0, 0, width, height).data.buffer)
  }

  const page = pixelsOf(await createImageBitmap(new Blob([fromBase64(screenshot)])))
  const frame = pixelsOf((await gif.decode({ frameIndex })).image)
  const around = [-2, -1, 0, 1, 2].flatMap(y => [-2, -1, 0, 1, 2].map(x => y * width + x))
  const counts = { scene: 0, caption: 0, flat: 0 }
  page.forEach((shown, i) => {
    const gaps = [0, 8, 16].map(shift => Math.abs((shown >> shift & 255) - (frame[i] >> shift & 255)))
    if (Math.max(...gaps) > 64) counts[i < (height - 55) * width ? "scene" : "caption"]++
    if (frame[i] !== shown && around.every(step => (page[i + step] ?? shown) === shown)) counts.flat++
  })

  return counts
}

await withTab(async tab => {
  for (const [link, width, height, frames, frameTime = 40] of [
    ["", 780, 650, 100],
    ["?parts=screw-umbrella-boot&loop=2&inks=blueprint&no=77&shape=square", 720, 720, 50],
    ["?parts=scoop-seesaw-wheel&loop=2&crowd=downpour&inks=midnight&no=5&shape=tall", 540, 960, 50],
    ["?parts=boot-scoop-screw-wheel&loop=2&inks=sherbet&no=9&shape=wide", 960, 540, 50],
    ["?parts=scoop-seesaw-wheel&loop=3.5&inks=midnight&no=5", 780, 650, 70, 50],
  ]) {
    await tab.visit(link)
    await tab.click("Pause")
    const { bytes } = await tab.saveGif()
    const facts = await tab.run(openGif, bytes.toString("base64"))
    assert.deepEqual(facts, [width, height, frames, frameTime * 1000, "Infinity"])

    for (const frame of [0, 25, frames - 1]) {
      await tab.run(showMoment, frame * frameTime, width, height)
      const { data } = await tab.send("Page.captureScreenshot")
      const own = await tab.run(compare, frame, data, width, height)
      const next = await tab.run(compare, (frame + 1) % frames, data, width, height)

      // The page rounds its numbers and hints its letters, which shifts a few edges. A frame that's
      // one step out has to be told from the right one.
      const report = `frame ${frame} of "${link}": ${JSON.stringify({ own, next })}`
      assert(own.flat === 0 && own.scene < 100 && own.caption < 800, report)
      assert(next.flat > 0 && next.scene > 5000, report)
    }
  }
})

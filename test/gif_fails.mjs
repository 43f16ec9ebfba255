#!/usr/bin/env node
// Breaks the browser in each way that could stop a GIF, which a page test can't do.
import assert from "node:assert/strict"
import { setTimeout as sleep } from "node:timers/promises"
import { until, withTab } from "./chromium.mjs"

// This runs in the page. It leaves a function there that mends what it broke.
function sabotage(fault) {
  const replace = (owner, name, make) => {
    const real = owner[name]
    owner[name] = make(real)
    window.mend = () => { owner[name] = real }
  }

  const afterTenFrames = broken => {
    let frames = 0
    replace(OffscreenCanvasRenderingContext2D.prototype, "getImageData", real => function (...area) {
      return ++frames > 10 ? broken(...area) : real.apply(this, area)
    })
  }

  ({
    "no canvas": () => replace(window, "OffscreenCanvas", () => undefined),
    "no pen": () => replace(OffscreenCanvas.prototype, "getContext", () => () => null),
    "out of memory": () => afterTenFrames(() => { throw RangeError("Out of memory") }),
    "a lost canvas": () => afterTenFrames((x, y, width, height) => new ImageData(width, height)),
    "no workers": () => replace(window, "Worker", () => undefined),
  })[fault]()
}

const link = "?parts=boot-boot-boot&loop=2&crowd=mist"

await withTab(async tab => {
  await tab.visit(link)
  const usual = await tab.saveGif()

  async function failsAndRecovers(fault, cause, mend) {
    await tab.visit(link)
    await tab.click("Pause")
    await cause()
    await tab.click("Save GIF")
    await until(`a message about ${fault}`, 60, () => tab.shows("This browser couldn’t make the GIF."))
    await sleep(200)
    assert(tab.downloads.length === 0 && !await tab.shows("Cancel"), `with ${fault}, it didn't stop`)
    await mend()
    assert.deepEqual(await tab.saveGif(), usual, `after ${fault}, the next file was different`)
  }

  for (const fault of ["no canvas", "no pen", "out of memory", "a lost canvas", "no workers"]) {
    await failsAndRecovers(fault, () => tab.run(sabotage, fault), () => tab.run(() => mend()))
  }

  // The worker's script is fetched only when it's first needed.
  await failsAndRecovers("no network", () => tab.setServed(false), () => tab.setServed(true))
})

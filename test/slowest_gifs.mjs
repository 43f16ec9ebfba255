#!/usr/bin/env node
// The second of these took the most time of all that have been tried. busy_gif.mjs says why
// they aren't in one script with the largest.
import { checkBusyGif, wheels } from "./busy_gif.mjs"
import { withTab } from "./chromium.mjs"

await withTab(async tab => {
  await checkBusyGif(tab, "?parts=wheel-screw-wheel-boot-wheel&loop=8&crowd=downpour&no=5&shape=wide", 960, 540)
  await checkBusyGif(tab, `?parts=${wheels(12)}&loop=8&crowd=downpour&no=5&shape=tall`, 540, 960)
})

#!/usr/bin/env node
// The second of these took the most bytes of all that have been tried. busy_gif.mjs says why
// they aren't in one script with the slowest.
import { checkBusyGif, wheels } from "./busy_gif.mjs"
import { withTab } from "./chromium.mjs"

await withTab(async tab => {
  await checkBusyGif(tab, `?parts=${wheels(8)}&loop=8&crowd=downpour&inks=blueprint&no=260&shape=tall`, 540, 960)
  await checkBusyGif(tab, `?parts=${wheels(7)}&loop=8&crowd=downpour&inks=blueprint&no=7664&shape=tall`, 540, 960)
})

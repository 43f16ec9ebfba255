#!/usr/bin/env node
// Has the browser refuse the clipboard and full screen, which a page test can't do.
import assert from "node:assert/strict"
import { until, withTab } from "./chromium.mjs"

await withTab(async tab => {
  await tab.visit("")
  await tab.run(() => {
    const refuse = () => Promise.reject(new DOMException("Refused", "NotAllowedError"))
    navigator.clipboard.writeText = refuse
    Element.prototype.requestFullscreen = refuse
  })

  await tab.click("Copy link")
  await until("a word about the clipboard", 30, () =>
    tab.shows("This browser wouldn’t copy it. The address bar has the same link."))
  assert(!await tab.shows("Link copied."))

  await tab.click("Full screen")
  await until("a word about full screen", 30, () => tab.shows("This browser wouldn’t go full screen."))
  const dropPose = () => tab.run(() => document.querySelector(".drop").getAttribute("transform"))
  const before = await dropPose()
  await until("the machine to move on", 30, async () => await dropPose() !== before)
})

#!/usr/bin/env node
// Copies links while the address bar is behind the page, which it never is in a page test.
import assert from "node:assert/strict"
import { until, withTab } from "./chromium.mjs"

// This runs in the page, so that nothing comes between the last change and the presses.
async function changeLengthThenPress(changes, pause, labels) {
  const slider = document.querySelector("[aria-label='Loop length']")
  const start = Date.now()
  for (let i = 1; i <= changes; i++) {
    await new Promise(resume => setTimeout(resume, start + i * pause - Date.now()))
    slider.value = i === changes ? 7 : 2.5 + i % 5
    slider.dispatchEvent(new Event("input", { bubbles: true }))
  }

  for (const label of labels) {
    [...document.querySelectorAll("button")]
      .find(button => (button.ariaLabel ?? button.textContent.trim()) === label).click()
  }
}

async function copied(tab) {
  await until("a copy", 30, () => tab.run(() => document.body.innerText.includes("Link copied.")))
  return tab.run(() => navigator.clipboard.readText())
}

await withTab(async tab => {
  await tab.send("Browser.grantPermissions", {
    permissions: ["clipboardReadWrite", "clipboardSanitizedWrite"],
  })
  await tab.send("Emulation.setFocusEmulationEnabled", { enabled: true })

  for (const [inks, presses] of [["fairground", []], ["midnight", ["Midnight"]]]) {
    await tab.visit("")
    await tab.click("Pause")
    const page = await tab.run(() => location.href)
    await tab.run(changeLengthThenPress, 100, 60, [...presses, "Copy link"])
    const link = `${page}?parts=scoop-wheel-seesaw-screw-umbrella-boot&loop=7&crowd=shower&inks=${inks}&no=5`
    assert.equal(await copied(tab), link)
    await until("the address bar", 30, async () => await tab.run(() => location.href) === link)
  }
})

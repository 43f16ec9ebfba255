#!/usr/bin/env node
// Copies links while the address bar is behind the page, which it never is in a page test.
import assert from "node:assert/strict"
import { until, withTab } from "./chromium.mjs"
import { press, slide } from "./in_page.mjs"

// This runs in the page, so that nothing comes between the last change and the presses.
async function changeLengthThenPress(changes, pause, labels) {
  const start = Date.now()
  for (let i = 1; i <= changes; i++) {
    await new Promise(resume => setTimeout(resume, start + i * pause - Date.now()))
    slide("Loop length", i === changes ? 7 : 2.5 + i % 5)
  }

  for (const label of labels) press(label)
}

// This does too. It gives the picture's name and frame, the controls and the timetable.
function designOnShow() {
  const picture = document.querySelector(".picture")
  const shown = document.querySelectorAll(".tile, #loop-note, .controls [aria-pressed=true], td")
  return [picture.ariaLabel, picture.getAttribute("viewBox"), ...[...shown].map(it => it.ariaLabel ?? it.textContent)]
}

// So does this. It makes the clipboard slow to answer, as it is while a browser asks for permission.
function delayClipboard() {
  const write = navigator.clipboard.writeText.bind(navigator.clipboard)
  navigator.clipboard.writeText = text => write(text).then(() => new Promise(done => setTimeout(done, 1000)))
}

async function copied(tab) {
  await until("a copy", 30, () => tab.shows("Link copied."))
  return tab.run(() => navigator.clipboard.readText())
}

await withTab(async tab => {
  await tab.send("Browser.grantPermissions", {
    permissions: ["clipboardReadWrite", "clipboardSanitizedWrite"],
  })
  await tab.send("Emulation.setFocusEmulationEnabled", { enabled: true })

  for (const [inks, presses] of [["fairground", []], ["midnight", ["Midnight"]]]) {
    await tab.visit("")
    await tab.click("Pause")
    const page = await tab.run(() => location.href)
    await tab.run(changeLengthThenPress, 100, 60, [...presses, "Copy link"])
    const link = `${page}?parts=scoop-wheel-seesaw-screw-umbrella-boot&loop=7&crowd=shower&inks=${inks}&no=5`
    assert.equal(await copied(tab), link)
    await until("the address bar", 30, async () => await tab.run(() => location.href) === link)
  }

  async function copiesWhatsOnShow(what, steps) {
    await tab.visit("?parts=scoop-seesaw-wheel")
    await tab.click("Pause")
    await steps()
    const link = new URL(await copied(tab))
    const shown = await tab.run(designOnShow)
    await tab.visit(link.search)
    assert.deepEqual(await tab.run(designOnShow), shown, `after ${what}, the link opens another design`)
  }

  await copiesWhatsOnShow("no change", () => tab.click("Copy link"))
  for (const control of ["Regrow", "Surprise me", "Add Boot", "Mist", "Sherbet", "Tall"]) {
    await copiesWhatsOnShow(control, () => tab.run(changeLengthThenPress, 60, 0, [control, "Copy link"]))
  }

  await copiesWhatsOnShow("Back", async () => {
    await tab.run(changeLengthThenPress, 60, 0, ["Sherbet"])
    await tab.run(() => new Promise(arrived => {
      addEventListener("popstate", () => arrived())
      history.back()
    }))
    await tab.click("Copy link")
  })

  await copiesWhatsOnShow("a second press while the clipboard is busy", async () => {
    await tab.run(delayClipboard)
    for (const label of ["Copy link", "Sherbet", "Copy link"]) await tab.click(label)
  })
})

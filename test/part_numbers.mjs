#!/usr/bin/env node
// The parts' numbers fade in and out, and a page test takes them to be visible either way.
import assert from "node:assert/strict"
import { withTab } from "./chromium.mjs"

// This and the next run in the page.
function scrollToMiddleOf(selector) {
  const element = document.querySelector(selector)
  element.scrollIntoView({ block: "center" })
  const { x, y, width, height } = element.getBoundingClientRect()
  return { x: x + width / 2, y: y + height / 2 }
}

async function opacityAfterFading() {
  await new Promise(requestAnimationFrame)
  const numbers = document.querySelector(".numbers")
  for (const fade of numbers.getAnimations()) fade.finish()
  return getComputedStyle(numbers).opacity
}

await withTab(async tab => {
  await tab.visit("")
  await tab.click("Pause")
  for (const [selector, opacity] of [
    ["h1", "0"], [".tile", "1"], [".shelf button", "0"], ["table", "1"], [".picture", "0"],
  ]) {
    const point = await tab.run(scrollToMiddleOf, selector)
    await tab.send("Input.dispatchMouseEvent", { type: "mouseMoved", ...point })
    assert.equal(await tab.run(opacityAfterFading), opacity, `with the pointer over ${selector}`)
  }
})

#!/usr/bin/env node
// Asks Chromium where it drew each line of the timetable and the tiles, in windows of many widths.
// A page test can't see that, or the headings on a phone's cards, which come from a style sheet.
import assert from "node:assert/strict"
import { withTab } from "./chromium.mjs"

const headings = [
  "Part", "Takes the drop at", "Holds it for", "Trip to the next part", "Would be early by", "So it gets",
]

const names = {
  scoop: "Scoop", wheel: "Bucket wheel", seesaw: "Seesaw", screw: "Screw", umbrella: "Umbrella", boot: "Boot",
}

// The page's nodes that are drawn, each with its box and its own lines of text.
async function drawnNodes(tab) {
  const { documents: [{ nodes, layout, textBoxes }], strings } =
    await tab.send("DOMSnapshot.captureSnapshot", { computedStyles: ["font-size"] })
  const box = ([left, top, width, height]) => ({ left, top, right: left + width, bottom: top + height })
  const all = nodes.nodeName.map(name => ({ tag: strings[name], text: "", lines: [] }))
  all.forEach((node, i) => {
    node.parent = all[nodes.parentIndex[i]]
    node.isTile = nodes.attributes[i].some(text => strings[text]?.split(" ").includes("tile"))
  })

  layout.nodeIndex.forEach((node, i) => {
    all[node].box ??= box(layout.bounds[i])
    all[node].fontSize = parseFloat(strings[layout.styles[i][0]])
    all[node].text += strings[layout.text[i]] ?? ""
  })

  textBoxes.layoutIndex.forEach((owner, i) => {
    const text = strings[layout.text[owner]].substr(textBoxes.start[i], textBoxes.length[i])
    all[layout.nodeIndex[owner]].lines.push({ text, ...box(textBoxes.bounds[i]) })
  })

  return all.filter(node => node.box)
}

const ancestors = node => node.parent ? [node.parent, ...ancestors(node.parent)] : []
const words = text => text.match(/\S+/g) ?? []

// Edges that should meet can be a rounding error apart.
const slack = 0.1
const fitsAcross = (line, box) => box.left - slack <= line.left && line.right <= box.right + slack
const fitsDown = (line, box) => box.top - slack <= line.top && line.bottom <= box.bottom + slack
const overlap = (a, b) =>
  Math.min(a.right, b.right) - Math.max(a.left, b.left) > slack &&
  Math.min(a.bottom, b.bottom) - Math.max(a.top, b.top) > slack

// Checks the text in every box that `isHolder` picks, and returns its nodes.
function wholeTexts(nodes, isHolder, where) {
  const texts = nodes.filter(node => node.text.trim() !== "" && ancestors(node).some(isHolder))
  for (const node of texts) {
    const around = ancestors(node).filter(outer => outer.box)
    const isWhole = node.lines.every(line =>
      fitsDown(line, around.find(isHolder).box) && around.every(outer => fitsAcross(line, outer.box)))
    assert(isWhole, `"${node.text}" doesn't fit its box ${where}`)
    const drawn = node.lines.flatMap(line => words(line.text))
    assert.deepEqual(drawn, words(node.text), `a word of "${node.text}" is broken ${where}`)
  }

  const lines = texts.flatMap(node => node.lines)
  lines.forEach((line, i) => {
    const other = lines.slice(0, i).find(other => overlap(line, other))
    assert(!other, `"${line.text}" is printed over "${other?.text}" ${where}`)
  })

  return texts
}

// A card's title is its part, so only the other five headings are on it.
function checkTimetable(nodes, partCount, where) {
  const texts = wholeTexts(nodes, node => ["TH", "TD"].includes(node.tag), where).map(node => node.text)
  const shown = texts.filter(text => headings.includes(text))
  const rows = partCount + 1
  const expected = shown[0] === "Part" ? headings : Array(rows).fill(headings.slice(1)).flat()
  assert.deepEqual(shown, expected, `a heading is missing ${where}`)
  assert.equal(texts.length - shown.length, rows * headings.length, `a cell is missing ${where}`)
}

function checkTiles(nodes, parts, where) {
  const texts = wholeTexts(nodes, node => node.isTile, where)
  const expected = parts.flatMap((part, i) => [`${i + 1}`, names[part]])
  assert.deepEqual(texts.map(node => node.text.trim()), expected, `a tile's words are missing ${where}`)
  assert(texts.every(node => node.fontSize >= 11), `a tile's words are too small ${where}`)
}

// The page is rearranged at 769 and 896, and is tightest just there. A low window makes it narrower.
const widths = [320, 344, 360, 375, 390, 412, 480, 568, 667, 768, 769, 844, 895, 896, 1024, 1366, 2560]
const windows = widths.flatMap(width => [[width, 300], [width, 1080]])

// Between them these have every name, and the longest beside the largest numbers.
const six = Object.keys(names)
const machines = [[six, 4], [[...six, ...six], 8], [Array(12).fill("wheel"), 8]]

await withTab(async tab => {
  for (const [parts, loop] of machines) {
    const link = `?parts=${parts.join("-")}&loop=${loop}&no=2`
    await tab.visit(link)
    await tab.click("Pause")

    // A touch screen gets larger letters, and Verdana and its stand-in are among the widest.
    for (const [typeface, isTouch] of [["", false], ["Verdana, 'DejaVu Sans'", true]]) {
      await tab.send("Emulation.setTouchEmulationEnabled", { enabled: isTouch })
      await tab.run(name => document.documentElement.style.setProperty("--font-sans", name), typeface)
      for (const [width, height] of windows) {
        await tab.resize(width, height)
        const where = `at ${width} × ${height}, in ${typeface || "the usual typeface"}, for ${link}`
        const nodes = await drawnNodes(tab)
        checkTimetable(nodes, parts.length, where)
        checkTiles(nodes, parts, where)

        const scrolls = await tab.run(() => [...document.querySelectorAll("html, .data-table")]
          .some(box => box.scrollWidth > box.clientWidth))
        assert(!scrolls, `something scrolls sideways ${where}`)
      }
    }
  }
})

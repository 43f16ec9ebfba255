// Serves the built site on the loopback address, and drives a real Chromium over a pipe.
import { spawn } from "node:child_process"
import { once } from "node:events"
import fs from "node:fs"
import http from "node:http"
import os from "node:os"
import path from "node:path"
import { setTimeout as sleep } from "node:timers/promises"
import * as inPage from "./in_page.mjs"

const types = { ".html": "text/html", ".js": "text/javascript", ".css": "text/css" }
const helpers = Object.values(inPage).join("\n")

function serve(site, isServed) {
  return http.createServer((request, response) => {
    if (!isServed()) return request.destroy()
    const { pathname } = new URL(request.url, "http://127.0.0.1")
    const file = path.join(site, pathname === "/" ? "index.html" : pathname)
    if (!fs.existsSync(file)) return response.writeHead(404).end()
    response.writeHead(200, { "content-type": types[path.extname(file)] ?? "text/plain" })
    response.end(fs.readFileSync(file))
  }).listen(0, "127.0.0.1")
}

// Returns a function that sends one of the DevTools protocol's commands, and waits for its result.
function connect(chromium, onEvent) {
  const waiting = new Map()
  let unread = "", lastId = 0
  chromium.stdio[4].setEncoding("utf8").on("data", text => {
    const messages = (unread + text).split("\0")
    unread = messages.pop()
    for (const message of messages.map(JSON.parse)) (waiting.get(message.id) ?? onEvent)(message)
  })

  return (method, params, sessionId) => new Promise((resolve, reject) => {
    waiting.set(++lastId, ({ result, error }) => error ? reject(Error(error.message)) : resolve(result))
    chromium.stdio[3].write(JSON.stringify({ id: lastId, method, params, sessionId }) + "\0")
  })
}

export async function until(what, seconds, condition) {
  for (const end = Date.now() + seconds * 1000; Date.now() < end; await sleep(20)) {
    const answer = await condition()
    if (answer) return answer
  }

  throw Error(`waited ${seconds} s for ${what}`)
}

export async function withTab(steps) {
  const folder = fs.mkdtempSync(path.join(os.tmpdir(), "drizzle-"))
  let isServed = true
  const server = serve(process.env.SITE, () => isServed)
  await once(server, "listening")

  // It loads only this site, and Chromium's own sandbox won't start as root.
  const flags = [
    "--headless", "--no-sandbox", "--disable-lcd-text", "--remote-debugging-pipe",
    `--user-data-dir=${folder}`,
  ]
  const chromium = spawn(process.env.CHROME_PATH ?? process.env.CHROME ?? "chromium", flags, {
    stdio: ["ignore", "ignore", "ignore", "pipe", "pipe"],
  })

  const names = new Map(), downloads = []
  const send = connect(chromium, ({ method, params }) => {
    if (method === "Browser.downloadWillBegin") names.set(params.guid, params.suggestedFilename)
    if (method === "Browser.downloadProgress" && params.state === "completed") {
      const bytes = fs.readFileSync(path.join(folder, params.guid))
      downloads.push({ name: names.get(params.guid), bytes })
    }
  })

  try {
    await send("Browser.setDownloadBehavior", {
      behavior: "allowAndName", downloadPath: folder, eventsEnabled: true,
    })
    const { targetId } = await send("Target.createTarget", { url: "about:blank" })
    const { sessionId } = await send("Target.attachToTarget", { targetId, flatten: true })
    const tab = {
      downloads,
      setServed: wanted => { isServed = wanted },
      send: (method, params) => send(method, params, sessionId),

      // Runs a function in the page, with those of in_page.mjs beside it.
      async run(code, ...args) {
        const expression = `(() => { ${helpers}; return (${code})(...${JSON.stringify(args)}) })()`
        const { result, exceptionDetails } =
          await tab.send("Runtime.evaluate", { expression, awaitPromise: true, returnByValue: true })
        if (exceptionDetails) throw Error(result.description)
        return result.value
      },

      async visit(link) {
        await tab.send("Page.navigate", { url: `http://127.0.0.1:${server.address().port}/${link}` })
        await until("the page", 30, () => tab.run(() => document.querySelector(".picture") !== null))
      },

      async resize(width, height) {
        await tab.send("Emulation.setDeviceMetricsOverride", {
          width, height, deviceScaleFactor: 1, mobile: false,
        })
        await tab.run(() => new Promise(requestAnimationFrame))
      },

      click: label => tab.run(inPage.press, label),
      shows: words => tab.run(words => document.body.innerText.includes(words), words),

      async saveGif() {
        await tab.click("Save GIF")
        return until("a file", 120, () => downloads.pop())
      },
    }

    await tab.resize(1280, 1000)
    await steps(tab)
  } finally {
    send("Browser.close")
    await once(chromium, "exit")
    server.close()
    fs.rmSync(folder, { recursive: true, force: true, maxRetries: 5 })
  }
}

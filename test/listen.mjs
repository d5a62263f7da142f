#!/usr/bin/env node
// Listens to the built page in a real Chromium, since page tests can't hear the audio thread.
import { spawn, spawnSync } from "node:child_process"
import { once } from "node:events"
import { mkdtempSync, readFileSync, rmSync, writeFileSync } from "node:fs"
import { createServer } from "node:http"
import { tmpdir } from "node:os"
import { join } from "node:path"
import { setTimeout as sleep } from "node:timers/promises"

const { SITE, SKIP_FILE, CHROME_PATH = "chromium" } = process.env
const folder = "/some/folder/"
const hertz = { C: 261.63, D: 293.66, E: 329.63, G: 392, A: 440 }

// This runs in the page, and taps whatever is connected to the speakers.
function installEar() {
  const connect = AudioNode.prototype.connect
  AudioNode.prototype.connect = function (target) {
    window.ear = new AnalyserNode(this.context, { fftSize: 8192, smoothingTimeConstant: 0 })
    connect.call(this, window.ear)
    return connect.call(this, target)
  }

  window.decibelsAt = frequency => {
    if (!window.ear) return -200
    const bins = new Float32Array(ear.frequencyBinCount)
    ear.getFloatFrequencyData(bins)
    return Math.max(-200, bins[Math.round((frequency * ear.fftSize) / ear.context.sampleRate)])
  }

  // Sets `lag` to the milliseconds from when a note next glows to when it's heard.
  window.timeArrival = (note, frequency) => {
    let seenAt, heardAt
    window.lag = undefined
    const timer = setInterval(() => {
      if (document.querySelector(`.lit[data-note='${note}']`)) seenAt ??= performance.now()
      if (decibelsAt(frequency) > -40) heardAt ??= performance.now()
      if (seenAt && heardAt) {
        window.lag = heardAt - seenAt
        clearInterval(timer)
      }
    }, 10)
  }

  // Keeps the page busy until a note is heard, and gives the milliseconds that took.
  window.spinUntilHeard = frequency => {
    const start = performance.now()
    while (decibelsAt(frequency) < -40 && performance.now() - start < 8000);
    return performance.now() - start
  }
}

function serveSite() {
  return createServer((request, response) => {
    const path = request.url.slice(folder.length) || "index.html"
    try {
      const body = readFileSync(join(SITE, path))
      response.setHeader("content-type", path.endsWith(".js") ? "text/javascript" : "text/html")
      response.end(body)
    } catch {
      response.writeHead(404).end()
    }
  }).listen(0, "127.0.0.1")
}

// Gives a function that sends the browser a DevTools command, and waits for its result.
function connectTo(browser) {
  const waiting = []
  let unread = ""
  browser.stdio[4].on("data", chunk => {
    const messages = (unread + chunk).split("\0")
    unread = messages.pop()
    for (const { id, result } of messages.map(text => JSON.parse(text))) waiting[id]?.(result)
  })

  return (method, params, sessionId) => new Promise(resolve => {
    const id = waiting.push(resolve) - 1
    browser.stdio[3].write(JSON.stringify({ id, method, params, sessionId }) + "\0")
  })
}

async function openPage(command, url) {
  const { targetId } = await command("Target.createTarget", { url: "about:blank" })
  const { sessionId } = await command("Target.attachToTarget", { targetId, flatten: true })
  const send = (method, params) => command(method, params, sessionId)
  await send("Page.enable")
  await send("Page.addScriptToEvaluateOnNewDocument", { source: `(${installEar})()` })
  await send("Page.navigate", { url })
  return send
}

async function until(what, isTrue) {
  for (let tries = 0; tries < 300; tries++) {
    if (await isTrue()) return console.log(`ok: ${what}`)
    await sleep(100)
  }

  throw new Error(`never happened: ${what}`)
}

// A busy machine can delay any one try, but a fault would delay them all.
async function expectOnTime(what, notes, lagWith) {
  const lags = []
  for (const note of notes) {
    lags.push(Math.round(await lagWith(note)))
    if (Math.abs(lags.at(-1)) < 400) return console.log(`ok: heard ${lags.at(-1)} ms after ${what}`)
  }

  throw new Error(`the sound is out of step with ${what}, by ${lags.join(", ")} ms`)
}

async function playAndListen(send) {
  const evaluate = async expression =>
    (await send("Runtime.evaluate", { expression, returnByValue: true }))?.result.value

  // `across` is how far along the element's width the pointer is.
  async function mouse(type, selector, across = 0.5) {
    const box = await evaluate(`document.querySelector("${selector}").getBoundingClientRect().toJSON()`)
    const [x, y] = [box.x + box.width * across, box.y + box.height / 2]
    await send("Input.dispatchMouseEvent", { type, x, y, button: "left", clickCount: 1 })
  }

  async function click(selector, across) {
    await mouse("mousePressed", selector, across)
    await mouse("mouseReleased", selector, across)
  }

  async function recolor(across, note) {
    await click(`[aria-label='Recolor with ${note}']`)
    await click(".surface", across)
  }

  const hears = notes => until(`hearing ${notes || "nothing"}`, async () => {
    const levels = await evaluate(`${JSON.stringify(Object.values(hertz))}.map(decibelsAt)`)
    return Object.keys(hertz).every((note, i) => notes.includes(note) ? levels[i] > -40 : levels[i] < -55)
  })

  await until("the page is drawn", () => evaluate(`!!document.querySelector(".surface")`))

  // A bare window is one pane, in the middle octave.
  await click("[aria-label='Start from'] button:last-child")
  await recolor(0.5, "A")
  await until("the link is gone, and the folder isn't", async () =>
    await evaluate("location.pathname + location.hash") === folder)
  await hears("")
  await click("button.primary")
  await hears("A")
  await recolor(0.5, "E")
  await hears("E")
  await click("button.primary")
  await hears("")

  // An island on the right is heard only when the beam is held at three o'clock, or comes round.
  await click(".tool:nth-child(5)")
  await click("[aria-label='1 copy']")
  await mouse("mousePressed", ".surface", 0.77)
  await mouse("mouseReleased", ".surface", 0.9)
  await recolor(0.77, "G")
  await mouse("mousePressed", ".roll", 0.25)
  await hears("E G")
  await mouse("mouseMoved", ".roll", 0.1)
  await hears("E")
  await mouse("mouseReleased", ".roll", 0.1)
  await hears("")
  await send("Input.dispatchKeyEvent", { type: "keyDown", key: " ", code: "Space" })
  await hears("E")
  await send("Input.dispatchKeyEvent", { type: "keyUp", key: " ", code: "Space" })
  await hears("")
  await click("button.primary")
  await hears("E G")

  // The beam starts a third of a second short of the island, and the pane under it is recolored.
  // A synthesizer that stalled or jumped would be put right only by the reminder, a second in.
  async function lagAfterRecoloring(note) {
    await click("button.primary")
    await hears("")
    await click(".roll", 55 / 360)
    await evaluate(`timeArrival("G", ${hertz.G})`)
    await click("button.primary")
    await recolor(0.5, note)
    await until("the island is seen and heard", () => evaluate("window.lag !== undefined"))
    await hears(`${note} G`)
    return evaluate("lag")
  }

  await expectOnTime("the glow", ["A", "D", "C"], lagAfterRecoloring)

  // The beam starts a second short of twelve o'clock, and the page does nothing more until it hears
  // the second verse. Then it has to catch up, and not pull the sound back.
  async function lagWhileBusy(note) {
    await click("button.primary")
    await recolor(0.5, note)
    await click("[role=tab]:first-child")
    await recolor(0.5, "E")
    await click(".roll", 0.95)
    await hears("")
    await click("button.primary")
    const lag = await evaluate(`spinUntilHeard(${hertz[note]})`) - 1000
    await until("the second verse glows", () => evaluate(`!!document.querySelector(".lit[data-note='${note}']")`))
    await hears(note)
    return lag
  }

  await click(".verses .buttons button:first-child")
  await expectOnTime("twelve o'clock", ["A", "D", "C"], lagWhileBusy)
}

if (spawnSync(CHROME_PATH, ["--version"]).error) {
  writeFileSync(SKIP_FILE, "Chromium isn't installed")
  process.exit(0)
}

const server = serveSite()
await once(server, "listening")
const url = `http://127.0.0.1:${server.address().port}${folder}#a-damaged-link`
const profile = mkdtempSync(join(tmpdir(), "listen-"))
const flags = ["--headless", "--no-sandbox", "--remote-debugging-pipe", "--window-size=1280,1000"]
const browser = spawn(CHROME_PATH, [...flags, `--user-data-dir=${profile}`], {
  stdio: ["ignore", "ignore", "ignore", "pipe", "pipe"],
  timeout: 120_000,
})
const exited = new Promise(resolve => browser.on("close", resolve))

try {
  await playAndListen(await openPage(connectTo(browser), url))
} finally {
  browser.kill()
  server.close()
  await exited
  rmSync(profile, { recursive: true, force: true, maxRetries: 10 })
}

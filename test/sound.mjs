#!/usr/bin/env node
// Plays the built page in Chromium, in real time, and listens to what reaches the speakers. A page
// test can't, because the audio thread doesn't follow its simulated clock.
import assert from "node:assert/strict"
import { spawn } from "node:child_process"
import fs from "node:fs"
import http from "node:http"
import os from "node:os"
import path from "node:path"
import { setTimeout as sleep } from "node:timers/promises"

const profile = fs.mkdtempSync(path.join(os.tmpdir(), "organ-"))

// The pipes from left to right, with their notes as MIDI numbers them.
const pipes = Object.entries({ D3: 50, F3: 53, A3: 57, C4: 60, E4: 64, G4: 67, B4: 71, D5: 74 })
  .map(([note, key], at) => ({ note, key, column: 17 + 18 * at }))

// This runs in the page. It taps all the sound on its way out, and keeps the most decibels of each
// pitch that's loud. It notes which pipes light up, too.
function listen() {
  const connect = AudioNode.prototype.connect
  let analyser
  Object.assign(window, { heard: new Map(), lit: new Set(), hasSounded: false })
  AudioNode.prototype.connect = function (destination) {
    if (!analyser) {
      analyser = new AnalyserNode(this.context, { fftSize: 8192, smoothingTimeConstant: 0 })

      // With nothing connected, an analyser would keep the last thing that it heard.
      const silence = new ConstantSourceNode(this.context, { offset: 0 })
      connect.call(silence, analyser)
      silence.start()
    }
    connect.call(this, analyser)
    return connect.call(this, destination)
  }
  setInterval(() => {
    const notes = document.querySelectorAll(".pipe.sounding .note")
    notes.forEach(note => window.lit.add(note.textContent))
    window.isDark = notes.length === 0
    if (!analyser) return
    const decibels = new Float32Array(analyser.frequencyBinCount)
    analyser.getFloatFrequencyData(decibels)
    window.isSilent = decibels.every(level => level < -120)
    window.hasSounded ||= !window.isSilent
    for (let bin = 1; bin < 120; bin++) {
      if (decibels[bin] < Math.max(-42, decibels[bin - 1], decibels[bin + 1])) continue
      const hertz = (bin * analyser.context.sampleRate) / analyser.fftSize
      const key = Math.round(69 + 12 * Math.log2(hertz / 440))
      window.heard.set(key, Math.max(decibels[bin], window.heard.get(key) ?? -Infinity))
    }
  }, 20)
}

async function eventually(what, attempt) {
  for (let tries = 0; tries < 300; tries++) {
    const result = await attempt().catch(() => false)
    if (result) return result
    await sleep(100)
  }
  assert.fail(`gave up waiting for ${what}`)
}

async function connectToTab() {
  const tab = await eventually("Chromium", async () => {
    const port = parseInt(fs.readFileSync(path.join(profile, "DevToolsActivePort"), "utf8"))
    const tabs = await (await fetch(`http://127.0.0.1:${port}/json`)).json()
    return tabs.find(tab => tab.type === "page")
  })
  const socket = new WebSocket(tab.webSocketDebuggerUrl)
  await new Promise(resolve => (socket.onopen = resolve))
  const waiting = []
  socket.onmessage = message => {
    const { id, result } = JSON.parse(message.data)
    waiting[id]?.(result)
  }
  return (method, params) =>
    new Promise(resolve => socket.send(JSON.stringify({ id: waiting.push(resolve) - 1, method, params })))
}

// Opens the page afresh, on calm water. With `pieces`, those are what's in the harbor.
async function openHarbor(send, pieces) {
  const ask = async expression =>
    (await send("Runtime.evaluate", { expression, returnByValue: true })).result.value
  const boxOf = selector => eventually(selector, () =>
    ask(`!window.isOld && document.querySelector("${selector}")?.getBoundingClientRect().toJSON()`))
  const mouseAt = (type, x, y) =>
    send("Input.dispatchMouseEvent", { type, x, y, button: "left", buttons: 1, clickCount: 1 })

  if (pieces) await ask(`localStorage.harbor = '${JSON.stringify({ pieces })}'`)
  await ask("window.isOld = true")
  await send("Page.navigate", { url: `http://127.0.0.1:${server.address().port}/` })
  const harbor = await boxOf("#harbor")
  const cell = harbor.width / 160
  const mouse = (type, column, row) => mouseAt(type, harbor.x + column * cell, harbor.y + row * cell)
  return {
    ask,
    mouse,
    until: (what, expression) => eventually(what, () => ask(expression)),
    async putPaddle(column, row) {
      await mouse("mousePressed", column, row)
      await mouse("mouseReleased", column, row)
    },
    async pushSwell() {
      for (const type of ["keyDown", "keyUp"]) {
        await send("Input.dispatchKeyEvent", { type, key: " ", code: "Space" })
      }
    },
    async pressSoundButton(label) {
      const selector = "main > header button:last-child"
      await this.until(label, `document.querySelector("${selector}").textContent === "${label}"`)
      const box = await boxOf(selector)
      for (const type of ["mousePressed", "mouseReleased"]) await mouseAt(type, box.x + 9, box.y + 9)
    },
  }
}

async function playChord(send) {
  const page = await openHarbor(send)
  await page.mouse("mousePressed", 89, 62)
  await page.until("the sound to start", "window.isSilent")
  for (let row = 62; row >= 42; row--) {
    await page.mouse("mouseMoved", 89, row)
    await sleep(15)
  }
  await page.mouse("mouseReleased", 89, 42)
  await page.until("C4, E4 and G4", "[60, 64, 67].every(key => heard.has(key))")
  await page.until("silence", "window.isSilent")
  assert.equal(await page.ask("heard.has(50)"), false, "D3 is far from the wave, and mustn't sound")
}

// Boulders stop the other seven mouths, so whatever is heard comes of this pipe's water.
async function playAlone(send, pipe) {
  const others = pipes.filter(other => other !== pipe)
  const page = await openHarbor(send, others.map(({ column }) => ({ kind: "boulder", x: column, y: 6, turn: 0 })))
  await page.putPaddle(pipe.column, 30)
  await page.until("the sound to start", "window.isSilent")
  await page.pushSwell()
  await page.until(`${pipe.note} to sound`, `heard.has(${pipe.key})`)
  await page.until("silence", "isDark && isSilent")
  assert.deepEqual(await page.ask("[...lit]"), [pipe.note])

  // D5 is also an overtone of D3, at 17 decibels below it.
  const heard = new Map(await page.ask("[...heard]"))
  const intruders = others.filter(other => heard.get(other.key) > heard.get(pipe.key) - 12)
  assert.deepEqual(intruders, [], `only ${pipe.note} may sound`)
}

async function playMuted(send) {
  const page = await openHarbor(send, [])
  await page.putPaddle(89, 30)
  await page.until("the sound to start", "window.isSilent")
  await page.pressSoundButton("Mute")
  await page.putPaddle(89, 30)
  await page.pushSwell()
  await page.until("E4 to light up and go out", `lit.has("E4") && isDark`)
  assert.equal(await page.ask("hasSounded"), false, "nothing may be heard after Mute")

  await page.pressSoundButton("Turn on sound")
  await page.putPaddle(89, 30)
  await page.pushSwell()
  await page.until("the sound to come back", "heard.has(64)")
}

const server = http.createServer((request, response) => {
  const file = path.join(process.env.SITE, request.url === "/" ? "index.html" : request.url)
  fs.readFile(file, (error, bytes) => {
    response.writeHead(error ? 404 : 200, { "content-type": file.endsWith(".html") ? "text/html" : "text/javascript" })
    response.end(bytes)
  })
})
server.listen(0, "127.0.0.1")

const chromium = spawn(process.env.CHROME_PATH ?? "chromium", [
  "--headless",
  "--no-sandbox",
  "--force-prefers-reduced-motion", // The page then starts on calm water.
  "--window-size=1280,940",
  "--remote-debugging-port=0",
  `--user-data-dir=${profile}`,
  "about:blank",
], { stdio: "ignore", timeout: 300_000 })

try {
  const send = await connectToTab()
  await send("Page.enable")
  await send("Page.addScriptToEvaluateOnNewDocument", { source: `(${listen})()` })
  await playChord(send)
  for (const pipe of pipes) await playAlone(send, pipe)
  await playMuted(send)
} finally {
  chromium.kill()
  await new Promise(resolve => chromium.on("close", resolve))
  server.close()
  fs.rmSync(profile, { recursive: true, force: true, maxRetries: 10 })
}

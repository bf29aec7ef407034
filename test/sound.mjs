#!/usr/bin/env node
// Plays the built page in Chromium, in real time, and listens to what reaches the speakers. A page
// test can't, because the audio thread doesn't follow its simulated clock.
import assert from "node:assert/strict"
import { spawn } from "node:child_process"
import fs from "node:fs"
import http from "node:http"
import os from "node:os"
import path from "node:path"
import { setTimeout as sleep } from "node:timers/promises"

const profile = fs.mkdtempSync(path.join(os.tmpdir(), "organ-"))

// This runs in the page. It taps the sound on its way out, and gathers each pitch that's loud.
function listen() {
  const connect = AudioNode.prototype.connect
  AudioNode.prototype.connect = function (destination) {
    const analyser = new AnalyserNode(this.context, { fftSize: 8192, smoothingTimeConstant: 0 })
    const decibels = new Float32Array(analyser.frequencyBinCount)
    window.heard = new Set()
    setInterval(() => {
      analyser.getFloatFrequencyData(decibels)
      window.isSilent = decibels.every(level => level < -120)
      for (let bin = 1; bin < 120; bin++) {
        if (decibels[bin] < Math.max(-42, decibels[bin - 1], decibels[bin + 1])) continue
        const hertz = (bin * this.context.sampleRate) / analyser.fftSize
        window.heard.add(Math.round(69 + 12 * Math.log2(hertz / 440)))
      }
    }, 20)
    connect.call(this, analyser)
    return connect.call(this, destination)
  }
}

async function eventually(what, attempt) {
  for (let tries = 0; tries < 300; tries++) {
    const result = await attempt().catch(() => false)
    if (result) return result
    await sleep(100)
  }
  assert.fail(`gave up waiting for ${what}`)
}

async function connectToTab() {
  const tab = await eventually("Chromium", async () => {
    const port = parseInt(fs.readFileSync(path.join(profile, "DevToolsActivePort"), "utf8"))
    const tabs = await (await fetch(`http://127.0.0.1:${port}/json`)).json()
    return tabs.find(tab => tab.type === "page")
  })
  const socket = new WebSocket(tab.webSocketDebuggerUrl)
  await new Promise(resolve => (socket.onopen = resolve))
  const waiting = []
  socket.onmessage = message => {
    const { id, result } = JSON.parse(message.data)
    waiting[id]?.(result)
  }
  return (method, params) =>
    new Promise(resolve => socket.send(JSON.stringify({ id: waiting.push(resolve) - 1, method, params })))
}

async function playChord(send) {
  const ask = async expression =>
    (await send("Runtime.evaluate", { expression, returnByValue: true })).result.value
  await send("Page.enable")
  await send("Page.addScriptToEvaluateOnNewDocument", { source: `(${listen})()` })
  await send("Page.navigate", { url: `http://127.0.0.1:${server.address().port}/` })
  const box = await eventually("the page", () =>
    ask(`document.querySelector("#harbor")?.getBoundingClientRect().toJSON()`))
  const mouse = (type, row) => {
    const [x, y] = [box.x + (89 * box.width) / 160, box.y + (row * box.width) / 160]
    return send("Input.dispatchMouseEvent", { type, x, y, button: "left", buttons: 1, clickCount: 1 })
  }

  await mouse("mousePressed", 62)
  await eventually("the sound to start", () => ask("window.isSilent"))
  for (let row = 62; row >= 42; row--) {
    await mouse("mouseMoved", row)
    await sleep(15)
  }
  await mouse("mouseReleased", 42)
  await eventually("C4, E4 and G4", () => ask("[60, 64, 67].every(key => heard.has(key))"))
  await eventually("silence", () => ask("window.isSilent"))
  assert.equal(await ask("heard.has(50)"), false, "D3 is far from the wave, and mustn't sound")
}

const server = http.createServer((request, response) => {
  const file = path.join(process.env.SITE, request.url === "/" ? "index.html" : request.url)
  fs.readFile(file, (error, bytes) => {
    response.writeHead(error ? 404 : 200, { "content-type": file.endsWith(".html") ? "text/html" : "text/javascript" })
    response.end(bytes)
  })
})
server.listen(0, "127.0.0.1")

const chromium = spawn(process.env.CHROME_PATH ?? "chromium", [
  "--headless",
  "--no-sandbox",
  "--force-prefers-reduced-motion", // The page then starts on calm water.
  "--window-size=1280,940",
  "--remote-debugging-port=0",
  `--user-data-dir=${profile}`,
  "about:blank",
], { stdio: "ignore", timeout: 120_000 })

try {
  await playChord(await connectToTab())
} finally {
  chromium.kill()
  await new Promise(resolve => chromium.on("close", resolve))
  server.close()
  fs.rmSync(profile, { recursive: true, force: true, maxRetries: 10 })
}

#!/usr/bin/env node
// Which presses of a real mouse play a shot. The page tests' pointer has only a left button.
import assert from "node:assert/strict"
import { runTests } from "./chromium.mjs"

async function resize(tab, width, height) {
  const metrics = { width, height, deviceScaleFactor: 1, mobile: false }
  await tab.send("Emulation.setDeviceMetricsOverride", metrics)
  await tab.drawn()
}

// Presses in the middle of the table, pulls 100 pixels straight back, and lets go.
async function shotsFromPull(tab, button, beforeLettingGo = () => {}) {
  await tab.enter("/?seed=7")
  await resize(tab, 1280, 800)
  const { x, y } = await tab.run(() => {
    const { x, y, width, height } = document.querySelector("#table").getBoundingClientRect()
    return { x: x + width / 2, y: y + height / 2 }
  })

  async function mouse(type, back) {
    await tab.send("Input.dispatchMouseEvent", { type, x: x - back, y, button, clickCount: 1 })
    await tab.drawn()
  }

  await mouse("mousePressed", 0)
  await mouse("mouseMoved", 100)
  await beforeLettingGo()
  await mouse("mouseReleased", 100)
  return 12 - (await tab.texts(".held")).join(" ").match(/\w+/g).length
}

const tests = {
  async "a pull with the left button plays a shot"(tab) {
    assert.equal(await shotsFromPull(tab, "left"), 1)
  },

  async "a pull with the right button plays nothing"(tab) {
    assert.equal(await shotsFromPull(tab, "right"), 0)
  },

  async "a pull plays nothing if the table turns before it's let go"(tab) {
    async function turnWindow() {
      await resize(tab, 800, 1280)
      await tab.until(() => !document.querySelector("#table.is-held"))
    }

    assert.equal(await shotsFromPull(tab, "left", turnWindow), 0)
  },
}

const lineup = JSON.stringify([{ name: "Red" }, { name: "Blue" }])
await runTests(tests, { lineup, sound: "false" })

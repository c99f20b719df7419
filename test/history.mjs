#!/usr/bin/env node
// The browser's Back and Forward, in plain Chromium. Red and Blue are people.
import assert from "node:assert/strict"
import { runTests } from "./chromium.mjs"

// Plays the first word in the hand, too weakly to cross the red line.
async function wasteShots(tab, count) {
  for (let shot = 0; shot < count; shot++) {
    await tab.run(() => {
      const power = document.querySelector("[aria-label=Power]")
      power.value = 1
      power.dispatchEvent(new Event("input", { bubbles: true }))
    })
    await tab.press("Slide")
    await tab.until(() => !!document.querySelector(".controls:enabled, .results"))
  }
}

const hand = tab => tab.texts(".hand button")

async function progress(tab) {
  const held = (await tab.texts(".held")).flatMap(words => words.match(/\w+/g) ?? [])
  return `${await tab.texts(".round")}, ${12 - held.length} in`
}

const tests = {
  async "Back shows the game as it now is, and the next shot goes on from there"(tab) {
    await tab.enter("/")
    await wasteShots(tab, 1)
    await tab.enter("/?daily=2027-01-02")
    await tab.press("Back to game")
    await wasteShots(tab, 11)
    await tab.press("Next round")
    await wasteShots(tab, 2)
    await tab.go(-1)
    assert(await tab.go(-1), "the first page wasn't kept alive")
    assert.equal(await progress(tab), "Round 2 of 4, 2 in")
    await wasteShots(tab, 1)
    await tab.reload()
    assert.equal(await progress(tab), "Round 2 of 4, 3 in")
  },

  async "Back to a seed's address shows the shots that were played at the plain one"(tab) {
    await tab.enter("/?seed=7")
    await wasteShots(tab, 1)
    await tab.enter("/")
    await wasteShots(tab, 3)
    assert(await tab.go(-1), "the first page wasn't kept alive")
    assert.deepEqual(await tab.texts(".player[aria-current=true] h2"), ["Red"])
    assert.deepEqual(await hand(tab), ["pack", "rest", "time", "water"])
  },

  async "Back to a daily table shows the attempt as it now is"(tab) {
    await tab.enter("/?daily=2027-01-03")
    await wasteShots(tab, 1)
    await tab.enter("/?daily=2027-01-02")
    await tab.enter("/?daily=2027-01-03")
    await wasteShots(tab, 3)
    await tab.go(-1)
    assert(await tab.go(-1), "the first page wasn't kept alive")
    assert.deepEqual(await hand(tab), ["out", "play", "sail", "stone"])
  },
}

await runTests(tests, { lineup: JSON.stringify([{ name: "Red" }, { name: "Blue" }]), sound: "false" })

#!/usr/bin/env node
// The browser's Back and Forward, in plain Chromium. Red and Blue are people.
import assert from "node:assert/strict"
import { runTests } from "./chromium.mjs"

// Plays the first word in the hand, too weakly to cross the red line.
async function wasteShots(tab, count) {
  for (let shot = 0; shot < count; shot++) {
    await tab.run(() => {
      const power = document.querySelector("[aria-label=Power]")
      power.value = 1
      power.dispatchEvent(new Event("input", { bubbles: true }))
    })
    await tab.press("Slide")
    await tab.until(() => !!document.querySelector(".controls:enabled, .results"))
  }
}

const hand = tab => tab.texts(".hand button")

// Everything that tells one game, or one moment of it, from another.
const view = tab =>
  tab.texts(".round, .wanted, .player, .news, .results, .hand, #table .puck:not(.lost *)")

async function progress(tab) {
  const held = (await tab.texts(".held")).flatMap(words => words.match(/\w+/g) ?? [])
  return `${await tab.texts(".round")}, ${12 - held.length} in`
}

const tests = {
  async "Back shows the game as it now is, and the next shot goes on from there"(tab) {
    await tab.enter("/")
    await wasteShots(tab, 1)
    await tab.enter("/?daily=2027-01-02")
    await tab.press("Back to game")
    await wasteShots(tab, 11)
    await tab.press("Next round")
    await wasteShots(tab, 2)
    await tab.go(-1)
    assert(await tab.go(-1), "the first page wasn't kept alive")
    assert.equal(await progress(tab), "Round 2 of 4, 2 in")
    await wasteShots(tab, 1)
    await tab.reload()
    assert.equal(await progress(tab), "Round 2 of 4, 3 in")
  },

  async "Back to a seed's address shows the shots that were played at the plain one"(tab) {
    await tab.enter("/?seed=7")
    await wasteShots(tab, 1)
    await tab.enter("/")
    await wasteShots(tab, 3)
    assert(await tab.go(-1), "the first page wasn't kept alive")
    assert.deepEqual(await tab.texts(".player[aria-current=true] h2"), ["Red"])
    assert.deepEqual(await hand(tab), ["pack", "rest", "time", "water"])
  },

  async "Back to a daily table shows the attempt as it now is"(tab) {
    await tab.enter("/?daily=2027-01-03")
    await wasteShots(tab, 1)
    await tab.enter("/?daily=2027-01-02")
    await tab.enter("/?daily=2027-01-03")
    await wasteShots(tab, 3)
    await tab.go(-1)
    assert(await tab.go(-1), "the first page wasn't kept alive")
    assert.deepEqual(await hand(tab), ["out", "play", "sail", "stone"])
  },

  async "Back starts a seed's game afresh, with the players and word book as they now are"(tab) {
    await tab.enter("/?seed=7")
    assert.deepEqual(await tab.texts(".wanted"), ["Wanted: roadhouse"])
    await tab.enter("/")
    for (const label of ["New game", "Add a player", "Start"]) await tab.press(label)
    await tab.run(() => localStorage.word_book = `{"times_made": {"roadhouse": 1}}`)
    assert(await tab.go(-1), "the first page wasn't kept alive")
    assert.deepEqual(await tab.texts(".player h2"), ["Red", "Blue", "Green"])
    assert.deepEqual(await tab.texts(".wanted"), ["Wanted: footwork"])
  },

  async "jumping forward from a seed's address to the plain one shows the saved game"(tab) {
    await tab.enter("/")
    await wasteShots(tab, 3)
    const saved = await view(tab)
    await tab.enter("/?seed=7")
    await tab.press("Daily")
    await tab.press("Back to game")
    for (const steps of [-1, -1, 2]) await tab.go(steps)
    assert.equal(await tab.address(), "/")
    assert.equal(await progress(tab), "Round 1 of 4, 3 in")
    assert.deepEqual(await view(tab), saved)
  },
}

// A new tab at the same address shows what a reload would, and leaves this one as it is.
async function travel(tab, steps) {
  const saved = await tab.stored()
  const wasKeptAlive = await tab.go(steps)
  const [shown, stored] = [await view(tab), await tab.stored()]
  assert.deepEqual(stored, { ...stored, ...saved }, "something that was saved has changed")

  const fresh = await tab.openAnother()
  await fresh.enter(await tab.address())
  assert.deepEqual(shown, await view(fresh))
  await fresh.close()
  return wasKeptAlive
}

const addresses = ["/", "/?seed=7", "/?seed=8", "/?daily=2027-01-02", "/?daily=2027-01-03"]

// Plays a little at several addresses, and then goes to and fro among them, still playing.
async function wander(tab, seed) {
  const trail = []
  let state = seed, keptPages = 0

  function pick(choices) {
    state = state * 48271 % 2147483647
    trail.push(choices[state % choices.length])
    return trail.at(-1)
  }

  // These move to another address without loading a page.
  async function pressButtons() {
    const labels = (await tab.address()).includes("daily")
      ? pick([["Back to game"], ["New game", "Start"]])
      : ["Daily", ...pick([[], ["Back to game"], ["New game", "Start"]])]
    for (const label of labels) await tab.press(label)
  }

  async function play() {
    if (pick([0, 1, 1]) == 1 && (await hand(tab)).length > 0) await wasteShots(tab, 1)
  }

  try {
    for (let visit = 0; visit < 4; visit++) {
      const here = await tab.address()
      await tab.enter(pick(addresses.filter(address => address != here)))
      if (pick([true, false])) await pressButtons()
      await play()
    }

    for (let move = 0; move < 8; move++) {
      const history = await tab.history()
      const steps = pick([-2, -1, -1, -1, 1, 2].filter(steps => history.has(steps)))
      keptPages += await travel(tab, steps)
      await play()
    }
  } catch (error) {
    throw Error(`after ${JSON.stringify(trail)}\n${error.message}`)
  }

  assert(keptPages > 0, "no page was kept alive")
}

for (const seed of [3, 4, 7, 9]) {
  tests[`Back and Forward show what a reload would, on walk ${seed}`] = tab => wander(tab, seed)
}

const lineup = JSON.stringify([{ name: "Red" }, { name: "Blue" }])
await runTests(tests, { lineup, sound: "false" })

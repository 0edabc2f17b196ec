#!/usr/bin/env node
// Returns to pools with the browser's back/forward cache on, which keeps a page for each visit.
import { deepEqual, equal, ok } from "node:assert/strict"
import { test } from "node:test"
import { openTab, twoHoles } from "./support/chromium.mjs"

const cat = "?job=cat&pool=3"

const tallies = tab => tab.texts(".meter strong, .kit")

async function backTwice(tab) {
  await tab.go(-1)
  ok(await tab.go(-1), "the first page comes from the cache")
}

async function playOnInALaterVisit(tab) {
  await tab.visit(cat)
  await tab.visit(twoHoles)
  await tab.runFill()
  await tab.runFill()
  await tab.clickWall(7.667, 10)
  await backTwice(tab)
}

test("Back shows the fills and the patch of a later visit, and the next move keeps them", async t => {
  const tab = await openTab(t)
  await tab.visit(twoHoles)
  await tab.runFill()
  await playOnInALaterVisit(tab)
  deepEqual(await tallies(tab), ["900 L", "3", "1 patch left"])
  await tab.press("1 brick")
  await tab.reload()
  deepEqual(await tallies(tab), ["900 L", "3", "1 patch left"])
})

test("after Back to a page that had no moves, a job asks before it wipes the later game", async t => {
  const tab = await openTab(t)
  await tab.visit(twoHoles)
  await playOnInALaterVisit(tab)
  deepEqual(await tallies(tab), ["600 L", "2", "1 patch left"])
  await tab.press("The darts")
  deepEqual(await tab.texts("dialog h2"), ["Leave this pool?"])
})

for (const [buttons, expected] of [
  [["Give up", "Show the holes"], ["The pool wins this one", "300 L", "1"]],
  [["The darts", "Leave"], ["0 L", "0"]],
]) {
  test(`Back doesn't undo "${buttons[1]}"`, async t => {
    const tab = await openTab(t)
    for (const link of [twoHoles, cat]) {
      await tab.visit(link)
      await tab.runFill()
    }

    await tab.visit(twoHoles)
    for (const button of buttons) await tab.press(button)
    await backTwice(tab)
    equal(await tab.run(() => location.search), twoHoles)
    deepEqual(await tab.texts(".ending h2, .meter strong"), expected)
    await tab.go(1)
    deepEqual(await tab.texts(".ending h2, .meter strong"), ["340 L", "1"])
  })
}

test("Back within one page, past a fragment, shows the pool that the address names", async t => {
  const tab = await openTab(t)
  await tab.visit(twoHoles)
  await tab.visit(twoHoles + "#map")
  await tab.press("The cat")
  await tab.runFill()
  const cats = await tallies(tab)
  await tab.go(-1)
  deepEqual(await tallies(tab), ["0 L", "0", "2 patches left"])
  await tab.go(1)
  deepEqual(await tallies(tab), cats)
})

test("Back keeps a game that couldn't be saved, and the tool", async t => {
  const tab = await openTab(t)
  await tab.visit(twoHoles)
  await tab.runFill()
  await tab.run(() => { Storage.prototype.setItem = () => { throw new Error("full") } })
  await tab.runFill()
  await tab.press("Chalk 35")
  await tab.visit(cat)
  await tab.runFill()
  await tab.go(-1)
  deepEqual(await tab.texts(".meter strong, .tools [aria-pressed=true]"), ["600 L", "2", "Chalk 35"])
})

// Reads all that belongs to the pool's game, including the marks of its latest fill.
const game = tab => tab.texts(".meters, .setting, .setting [aria-pressed=true], .outlook, .ending, .entry aside, .tallies")

for (const seed of [1, 2, 3]) {
  test(`however a tab returns to a pool, it's as it was last seen (walk ${seed})`, async t => {
    let state = seed
    const below = count => (state = state * 48271 % 2147483647) % count
    const pick = choices => choices[below(choices.length)]
    const tab = await openTab(t)
    const moves = [
      () => tab.runFill(),
      () => tab.press(pick(["Flat", "1 brick", "2 bricks"])),
      () => tab.press(pick(["Patch", "Chalk 35"])).then(() => tab.clickWall(1 + below(10), 30)),
      () => tab.markBends(),
    ]

    const lastSeen = new Map()
    let cached = 0
    await tab.visit(twoHoles)
    for (let step = 0; step < 16; step++) {
      const address = await tab.run(() => location.search)
      if (lastSeen.has(address)) deepEqual(await game(tab), lastSeen.get(address), `step ${step}`)
      await pick(moves)()
      lastSeen.set(address, await game(tab))

      // The first entry is the blank page that the tab opened with.
      const { currentIndex, entries } = await tab.send("Page.getNavigationHistory")
      const place = 1 + below(entries.length - 1)
      if (step < 4 || below(5) == 0) await tab.visit(address == cat ? twoHoles : cat)
      else if (place == currentIndex) await tab.reload()
      else cached += await tab.go(place - currentIndex)
    }

    ok(cached >= 3, "several pages came from the cache")
  })
}

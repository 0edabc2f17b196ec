#!/usr/bin/env node
// Returns to pools with the browser's back/forward cache on, which keeps a page for each visit.
import { deepEqual, equal, ok } from "node:assert/strict"
import { test } from "node:test"
import { openTab, twoHoles } from "./support/chromium.mjs"

const cat = "?job=cat&pool=3"

const tallies = tab => tab.texts(".meter strong, .kit")

async function backTwice(tab) {
  await tab.go(-1)
  ok(await tab.go(-1), "the first page comes from the cache")
}

async function playOnInALaterVisit(tab) {
  await tab.visit(cat)
  await tab.visit(twoHoles)
  await tab.runFill()
  await tab.runFill()
  await tab.clickWall(7.667, 10)
  await backTwice(tab)
}

test("Back shows the fills and the patch of a later visit, and the next move keeps them", async t => {
  const tab = await openTab(t)
  await tab.visit(twoHoles)
  await tab.runFill()
  await playOnInALaterVisit(tab)
  deepEqual(await tallies(tab), ["900 L", "3", "1 patch left"])
  await tab.press("1 brick")
  await tab.reload()
  deepEqual(await tallies(tab), ["900 L", "3", "1 patch left"])
})

test("after Back to a page that had no moves, a job asks before it wipes the later game", async t => {
  const tab = await openTab(t)
  await tab.visit(twoHoles)
  await playOnInALaterVisit(tab)
  deepEqual(await tallies(tab), ["600 L", "2", "1 patch left"])
  await tab.press("The darts")
  deepEqual(await tab.texts("dialog h2"), ["Leave this pool?"])
})

for (const [buttons, expected] of [
  [["Give up", "Show the holes"], ["The pool wins this one", "300 L", "1"]],
  [["The darts", "Leave"], ["0 L", "0"]],
]) {
  test(`Back doesn't undo "${buttons[1]}"`, async t => {
    const tab = await openTab(t)
    for (const link of [twoHoles, cat]) {
      await tab.visit(link)
      await tab.runFill()
    }

    await tab.visit(twoHoles)
    for (const button of buttons) await tab.press(button)
    await backTwice(tab)
    equal(await tab.run(() => location.search), twoHoles)
    deepEqual(await tab.texts(".ending h2, .meter strong"), expected)
    await tab.go(1)
    deepEqual(await tab.texts(".ending h2, .meter strong"), ["340 L", "1"])
  })
}

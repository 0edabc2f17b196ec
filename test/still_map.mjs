#!/usr/bin/env node
// Handles pieces on the map at several sizes of window and font.
import { deepEqual } from "node:assert/strict"
import { test } from "node:test"
import { openTab, twoHoles } from "./support/chromium.mjs"

async function markThreeFills(tab) {
  await tab.visit(twoHoles)
  await tab.runFill()
  await tab.markBends()
  await tab.press("1 brick")
  await tab.runFill()
  await tab.markBends()
  await tab.run(() => document.querySelector("#side").focus())
  for (let hour = 3; hour < 6; hour++) await tab.key("ArrowRight", 39)
  await tab.runFill()
  await tab.markBends()
}

for (const [width, height, font] of [[1280, 720, 20], [1024, 768, 20], [965, 700, 16]]) {
  test(`a click that slips a pixel patches the hole, at ${width} by ${height} in ${font}px`, async t => {
    const tab = await openTab(t, { width, height, font })
    await markThreeFills(tab)
    await tab.clickWall(1.667, 20)
    const { x, y } = await tab.onWall(7.667, 10)
    await tab.mouse("mousePressed", { x, y })
    await tab.mouse("mouseMoved", { x: x + 1, y })
    await tab.mouse("mouseReleased", { x: x + 1, y })
    const patches = await tab.run(() => JSON.parse(sessionStorage.diaries).diaries.at(-1).patches)
    deepEqual(patches, [{ bearing: 10, height: 200 }, { bearing: 46, height: 100 }])
    await tab.runFill("Try the final fill")
    deepEqual(await tab.texts(".ending h2, .meter strong"), ["It holds!", "903 L", "4"])
  })
}

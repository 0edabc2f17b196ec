#!/usr/bin/env node
// Handles pieces on the map at several sizes of window and font.
import { deepEqual } from "node:assert/strict"
import { test } from "node:test"
import { openTab, twoHoles } from "./support/chromium.mjs"

async function markThreeFills(tab) {
  await tab.visit(twoHoles)
  await tab.runFill()
  await tab.markBends()
  await tab.press("1 brick")
  await tab.runFill()
  await tab.markBends()
  await tab.run(() => document.querySelector("#side").focus())
  for (let hour = 3; hour < 6; hour++) await tab.key("ArrowRight", 39)
  await tab.runFill()
  await tab.markBends()
}

for (const [width, height, font] of [[1280, 720, 20], [1024, 768, 20], [965, 700, 16]]) {
  test(`a click that slips a pixel patches the hole, at ${width} by ${height} in ${font}px`, async t => {
    const tab = await openTab(t, { width, height, font })
    await markThreeFills(tab)
    await tab.clickWall(1.667, 20)
    const { x, y } = await tab.onWall(7.667, 10)
    await tab.mouse("mousePressed", { x, y })
    await tab.mouse("mouseMoved", { x: x + 1, y })
    await tab.mouse("mouseReleased", { x: x + 1, y })
    deepEqual(await tab.savedPatches(), [{ bearing: 10, height: 200 }, { bearing: 46, height: 100 }])
    await tab.runFill("Try the final fill")
    deepEqual(await tab.texts(".ending h2, .meter strong"), ["It holds!", "903 L", "4"])
  })
}

// Phones, tablets and laptops, and each side of the widths at which the layout changes.
const widths = [320, 360, 390, 480, 660, 661, 844, 960, 961, 1024, 1120, 1280, 1366, 1920]

async function placesOfMap(tab) {
  const places = {}
  for (const width of widths) {
    await tab.resize(width, 768)
    places[width] = await tab.run(() => {
      const { x, y, width, height } = document.querySelector("#wall").getBoundingClientRect()
      return [x + scrollX, y + scrollY, width, height].map(pixels => pixels.toFixed(1)).join(" ")
    })
  }

  return places
}

for (const font of [9, 16, 20, 24]) {
  test(`no piece or tool moves the map, at any width in ${font}px`, async t => {
    const tab = await openTab(t, { font })
    async function expectNoShift(steps) {
      const before = await placesOfMap(tab)
      for (const step of steps) {
        await (typeof step == "string" ? tab.press(step) : tab.clickWall(...step))
        deepEqual({ step, ...await placesOfMap(tab) }, { step, ...before })
      }
    }

    // These change the advice, the forecast, the count of lines and the number of patches left.
    await markThreeFills(tab)
    await expectNoShift([[1.667, 20], [5, 30], "Chalk 35", [7.667, 10], [1.667, 20]])
    await tab.runFill("Try the final fill")
    await expectNoShift([[7.667, 10], [1.667, 20], "Patch", [5, 30], [7.667, 10]])
  })
}

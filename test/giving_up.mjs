#!/usr/bin/env node
// Gives up at several sizes of window and font.
import { deepEqual, equal } from "node:assert/strict"
import { test } from "node:test"
import { openTab, twoHoles } from "./support/chromium.mjs"

// On a phone the advice sticks to the top, if the window is over 600 pixels and 25 ems high.
const windows = [[320, 601], [320, 801], [390, 664], [568, 290], [820, 1180], [965, 500], [1366, 625]]

// Gives what's on top at the middle of each edge of the map, which is nothing outside the window.
const edgesOfMap = tab => tab.run(() => {
  const { left, right, top, bottom } = document.querySelector("#wall").getBoundingClientRect()
  const [x, y] = [(left + right) / 2, (top + bottom) / 2]
  return [[x, top + 1], [x, bottom - 1], [left + 1, y], [right - 1, y]]
    .map(point => document.elementFromPoint(...point)?.id)
})

for (const font of [16, 24, 32]) {
  for (const [width, height] of windows) {
    test(`the whole map shows, and stays through Space and Enter, at ${width} by ${height} in ${font}px`, async t => {
      const tab = await openTab(t, { width, height, font })
      await tab.visit(twoHoles)
      await tab.runFill()
      await tab.press("Give up")
      await tab.press("Show the holes")
      deepEqual(await edgesOfMap(tab), ["wall", "wall", "wall", "wall"])
      await tab.key(" ", 32, { text: " " })
      await tab.key("Enter", 13, { text: "\r" })
      await tab.drawn()
      equal(await tab.run(() => location.search), twoHoles)
    })
  }
}

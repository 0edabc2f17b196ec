#!/usr/bin/env node
// Right-clicks on the map.
import { deepEqual } from "node:assert/strict"
import { test } from "node:test"
import { openTab, twoHoles } from "./support/chromium.mjs"

test("a right click peels no patch off, and sticks none on", async t => {
  const tab = await openTab(t)
  await tab.visit(twoHoles)
  await tab.clickWall(3, 30)
  for (const [hour, centimeters] of [[3, 30], [9, 10]]) {
    await tab.clickWall(hour, centimeters, "right")
    deepEqual(await tab.savedPatches(), [{ bearing: 18, height: 300 }])
  }
})

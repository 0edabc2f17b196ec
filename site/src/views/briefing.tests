import test_tabs { BrowserTab, css, wait }
import ../playing {
  bend_at_20_cm, click_graph, click_wall, drag_on_wall, last_bend, open_marked_pool, open_on_laptop,
  open_pool, point_at_wall, put_guess, run_fill,
}
import ../rules/tilt { Tilt }

with test_tabs

// This pool's only hole is at 8:20, 24 cm up.
const one_hole = "/?job=thumbtack&pool=1"

fn advises(tab: BrowserTab, text: Str) -> Bool { tab.has_text(css(".advice"), text) }

fn test_side(tab: BrowserTab, side: Str, prop: Str = "2 bricks") {
  tab.click(prop)
  tab.type("Side", side)
  run_fill(tab)
  click_graph(tab, last_bend)
}

test "following the advice solves the first job with three stars" {
  tab = open_pool(address: one_hole)
  expect advises(tab, "Run a test fill")
  run_fill(tab)
  expect advises(tab, "Click each bend")
  click_graph(tab, last_bend)
  expect advises(tab, "at a new tilt")
  tab.type("Depth", "300")
  test_side(tab, "3")
  expect advises(tab, "a quarter of the way around")
  test_side(tab, "6")
  expect advises(tab, "stick on a patch")
  click_wall(tab, 8.333, 24.0)
  expect advises(tab, "try the final fill")
  run_fill(tab, button: "Try the final fill")
  expect tab.is_visible("The thumbtack, 3 stars")
}

test "the advice notices a fill that's too shallow, a tilt that adds nothing, and a patch that missed" {
  tab = open_pool(address: one_hole)
  tab.type("Depth", "200")
  run_fill(tab)
  expect advises(tab, "Nothing leaked")
  tab.type("Depth", "350")
  test_side(tab, "3")
  test_side(tab, "9")
  expect advises(tab, "at a new tilt")
  click_wall(tab, 2.0, 24.0)
  run_fill(tab, button: "Try the final fill")
  expect advises(tab, "It still leaks")
}

test "the advice doesn't send the player to patch while three lines still meet in two places" {
  tab = open_pool(address: one_hole)
  tab.type("Depth", "300")
  test_side(tab, "2")
  test_side(tab, "10")
  test_side(tab, "12", prop: "1 brick")

  // Each of those tilts lifts 9:40 by 1.7 cm more than it lifts the hole.
  point_at_wall(tab, 9.667, 22.3)
  expect tab.is_visible("9:40, 22 cm up · 3 lines: 35, 35, 35")
  expect advises(tab, "a quarter of the way around")
  test_side(tab, "3", prop: "1 brick")
  expect advises(tab, "stick on a patch")
}

test "quarter turns lead to the patch, even with no flat fill" {
  tab = open_pool(address: one_hole)
  tab.type("Depth", "300")
  for side in ["12", "3", "6"] { test_side(tab, side) }
  expect advises(tab, "stick on a patch")
}

test "the advice doesn't send the player to patch a hole that has only one line" {
  tab = open_pool()
  run_fill(tab)
  click_graph(tab, bend_at_20_cm)
  click_graph(tab, last_bend)

  // These two fills don't reach the upper hole.
  tab.type("Depth", "150")
  for side in ["12", "3"] { test_side(tab, side, prop: "1 brick") }
  expect advises(tab, "stick on a patch")
  click_wall(tab, 7.667, 10.0)
  expect not advises(tab, "stick on a patch")
  expect advises(tab, "needs more lines")
}

test "the advice doesn't vouch for three lines that meet where there's no hole" {
  // This pool's holes are at 1:30, 9:10, 11:10 and 1:40, so none is near 4:30.
  tilts = [Tilt {}, Tilt { bricks: 1, side: 3 }, Tilt { bricks: 1, side: 6 }]
  tab = open_marked_pool(:cat, 59, tilts)
  point_at_wall(tab, 4.5, 18.0)
  expect tab.is_visible("4:30, 18 cm up · 3 lines: 50, 50, 50")
  expect advises(tab, "by chance")
}

const patch_first = "hoose “Patch” first"

test "after the guesses are patched, following the advice moves the patch and not the guess" {
  tab = open_pool()
  put_guess(tab, 50, 1.667, 20.0)
  put_guess(tab, 35, 6.0, 10.0)
  tab.click("Patch my guesses")
  expect advises(tab, "peel it off") and advises(tab, patch_first)
  run_fill(tab, button: "Try the final fill")
  expect advises(tab, "move a patch") and advises(tab, patch_first)
  expect tab.texts(css(".meter strong, .tools [aria-pressed=true]")) == ["300 L", "1", "Chalk 35"]

  tab.click("Patch")
  expect tab.texts(css(".advice")) == [
    "It still leaks, so a patch has missed. This curve bends only for the open holes: mark them, and move a patch.",
  ]
  drag_on_wall(tab, (6.0, 10.0), (7.667, 10.0))
  run_fill(tab, button: "Try the final fill")
  expect tab.is_visible("It holds!") and tab.texts(css(".meter strong")) == ["300 L", "2"]
}

test "the advice to stick on a patch follows the tool" {
  tilts = [Tilt {}, Tilt { bricks: 2, side: 3 }, Tilt { bricks: 2, side: 6 }]
  tab = open_marked_pool(:thumbtack, 1, tilts)
  plain = "Look for a place where a line from every tilt meets, and click there on the wall to stick on a patch."
  expect tab.texts(css(".advice")) == [plain]
  tab.click("Chalk 35")
  expect advises(tab, "stick on a patch") and advises(tab, patch_first)
  tab.click("Patch")
  expect tab.texts(css(".advice")) == [plain]
}

fn advice_begins(tab: BrowserTab, text: Str) -> Bool {
  tab.texts(css(".advice"))[0].starts_with(text)
}

test "the advice knows which patches have been tried, and waits for the playback, as the neighbor does" {
  set_time_limit(120s)
  tab = open_on_laptop()
  click_wall(tab, 1.667, 20.0)
  click_wall(tab, 6.0, 10.0)
  run_fill(tab, button: "Try the final fill")
  expect tab.texts(css(".meter strong"))[0] == "300 L" and advice_begins(tab, "It still leaks")
  drag_on_wall(tab, (6.0, 10.0), (5.0, 10.0))
  expect advice_begins(tab, "Every patch is on")
  drag_on_wall(tab, (5.0, 10.0), (6.0, 10.0))
  expect advice_begins(tab, "It still leaks")
  tab.reload()
  expect advice_begins(tab, "It still leaks")

  drag_on_wall(tab, (6.0, 10.0), (7.667, 10.0))
  tab.click("Try the final fill")
  wait(1s)
  expect advice_begins(tab, "The hours are flying by")
  expect tab.is_visible("I didn’t order an indoor fountain.")
  wait(2s)
  expect advice_begins(tab, "Full to the brim")
  expect tab.is_visible("Dry at last! Do come down for tea.")
}

import test_tabs { BrowserTab, css }
import ../playing { click_graph, click_wall, open_pool, run_fill }

with test_tabs

// This pool's only hole is at 8:20, 24 cm up.
const one_hole = "/?job=thumbtack&pool=1"

fn advises(tab: BrowserTab, text: Str) -> Bool { tab.has_text(css(".advice"), text) }

fn test_side(tab: BrowserTab, side: Str) {
  tab.click("2 bricks")
  tab.type("Side", side)
  run_fill(tab)
  click_graph(tab, 0.877, 0.9)
}

test "following the advice solves the first job with three stars" {
  tab = open_pool(address: one_hole)
  expect advises(tab, "Run a test fill")
  run_fill(tab)
  expect advises(tab, "Click each bend")
  click_graph(tab, 0.877, 0.9)
  expect advises(tab, "at a new tilt")
  tab.type("Depth", "300")
  test_side(tab, "3")
  expect advises(tab, "a quarter of the way around")
  test_side(tab, "6")
  expect advises(tab, "stick on a patch")
  click_wall(tab, 8.333, 24.0)
  expect advises(tab, "try the final fill")
  run_fill(tab, button: "Try the final fill")
  expect tab.is_visible("The thumbtack, 3 stars")
}

test "the advice notices a fill that's too shallow, a tilt that adds nothing, and a patch that missed" {
  tab = open_pool(address: one_hole)
  tab.type("Depth", "200")
  run_fill(tab)
  expect advises(tab, "Nothing leaked")
  tab.type("Depth", "350")
  test_side(tab, "3")
  test_side(tab, "9")
  expect advises(tab, "at a new tilt")
  click_wall(tab, 2.0, 24.0)
  run_fill(tab, button: "Try the final fill")
  expect advises(tab, "It still leaks")
}

import test_tabs { BrowserTab, TestColor, css, wait }
import ../../playing {
  click_graph, click_wall, is_near, last_bend, open_marked_fills, open_on_laptop, open_pool,
  point_at_wall, put_guess, run_fill, tally, wall_color, wall_readout,
}
import ../../rules/sample_games { three_fills }

with test_tabs

test "the wall says that the patches have run out, until the cursor moves or a tool is chosen" {
  tab = open_on_laptop()
  for hour in [3.0, 6.0, 9.0] { click_wall(tab, hour, 30.0) }
  expect wall_readout(tab) == "No patches left. Drag one here."
  point_at_wall(tab, 10.0, 30.0)
  expect wall_readout(tab) == "10:00, 30 cm up"
  click_wall(tab, 9.0, 30.0)
  expect wall_readout(tab) == "No patches left. Drag one here."
  tab.press_in("Chalk 20", "enter")
  expect wall_readout(tab) == "9:00, 30 cm up"
}

// Reads what the cursor says of a guess, which has to agree with how it's drawn.
fn verdict(tab: BrowserTab, hour: F64, centimeters: F64) -> Text {
  point_at_wall(tab, hour, centimeters)
  said = wall_readout(tab)
  fill = said.cut_text(" · ruled out by ").1
  strike_ink = TestColor { r: 0xf0, g: 0x40, b: 0x4f, a: 255 }
  is_struck = is_near(wall_color(tab, hour, centimeters, offset: (8.0, -8.0)), strike_ink)
  expect is_struck == (fill is not none)
  fill else "stands"
}

fn mark_bends(tab: BrowserTab) {
  tab.focus(css("#graph"))
  while not tab.is_visible("Every bend is marked") {
    tab.press("shift+down")
    tab.press("enter")
  }
}

test "a fill rules out a guess only while all of its bends are marked" {
  set_time_limit(120s)
  tab = open_marked_fills(:skewers, 2, three_fills[..2])
  put_guess(tab, 50, 4.333, 20.0)
  expect tally(tab) == "2 of 4 lines explained"
  tab.type("Depth", "330")
  tab.click("2 bricks")
  tab.type("Side", "6")
  run_fill(tab)
  expect verdict(tab, 4.333, 20.0) == "stands"

  mark_bends(tab)
  expect tab.texts(css(".marks button")) == ["21.8 cm", "18.2 cm"]
  expect verdict(tab, 4.333, 20.0) == "fill 3" and tally(tab) == "2 of 6 lines explained"
  expect tab.is_visible("4:20, 20 cm up · 2 lines: 50, 50 · ruled out by fill 3")
  tab.click("Erase the mark at 18.2 cm")
  expect verdict(tab, 4.333, 20.0) == "stands"
  put_guess(tab, 35, 1.667, 20.0)
  expect verdict(tab, 1.667, 20.0) == "fill 1"
}

test "a fill that loses nothing rules out a guess that it wet, but not until it's been played back" {
  tab = open_pool()
  put_guess(tab, 35, 4.0, 8.0)
  put_guess(tab, 35, 7.667, 10.0)
  tab.type("Depth", "100")
  tab.click("Run a test fill")
  wait(2s)
  expect verdict(tab, 4.0, 8.0) == "stands" and verdict(tab, 7.667, 10.0) == "stands"
  wait(1s)
  expect verdict(tab, 4.0, 8.0) == "fill 1" and verdict(tab, 7.667, 10.0) == "stands"
  expect tally(tab) == ""
}

test "a guess is excused by the patches that a fill was run with, and not those that are on now" {
  tab = open_pool()
  click_wall(tab, 7.667, 10.0)
  run_fill(tab)
  click_graph(tab, last_bend)
  put_guess(tab, 35, 7.667, 10.0)
  put_guess(tab, 35, 4.0, 10.0)
  expect tab.is_visible("1 patch left")
  expect verdict(tab, 7.667, 10.0) == "stands" and verdict(tab, 4.0, 10.0) == "fill 1"

  tab.click("Patch")
  for (hour, kit) in [(7.667, "2 patches left"), (4.0, "1 patch left")] {
    click_wall(tab, hour, 10.0)
    expect tab.is_visible(kit)
    expect verdict(tab, 7.667, 10.0) == "stands" and verdict(tab, 4.0, 10.0) == "fill 1"
  }
}

import test_tabs { BrowserTab, TestColor, css, wait }
import ../playing {
  bend_at_20_cm, click_graph, click_wall, drag_on_wall, first_ink, is_near, last_bend,
  open_marked_fills, open_marked_pool, open_on_laptop, open_pool, point_at_wall, put_guess,
  run_fill, second_ink, tally, wall_color, wall_readout,
}
import ../rules/bends { Bend }
import ../rules/sample_games { all_lines, game_after, three_fills }
import ../rules/tilt { Tilt }

with test_tabs

test "the waterlines of a flat fill and a tilted one both pass through the hole" {
  tab = open_pool()
  run_fill(tab)
  expect not is_near(wall_color(tab, 5.5, 10.0), first_ink)
  click_graph(tab, last_bend)
  for hour in [2.5, 5.5, 7.667] { expect is_near(wall_color(tab, hour, 10.0), first_ink) }

  // The hole is 40 degrees from the bricks, so it rises by 8.8 cm of their 10.
  tab.click("2 bricks")
  tab.type("Side", "9")
  run_fill(tab)
  click_graph(tab, last_bend)
  for (hour, height) in [(7.667, 10.0), (9.0, 8.8), (6.0, 13.8), (2.9, 18.8)] {
    expect is_near(wall_color(tab, hour, height), second_ink)
  }

  for (hour, readout) in [
    (7.667, "7:40, 10 cm up · 2 lines: 35, 35"),
    (5.0, "5:00, 10 cm up · 1 line: 35"),
  ] {
    point_at_wall(tab, hour, 10.0)
    expect tab.is_visible(readout)
  }

  tab.click("Erase the mark at 18.8 cm")
  expect not is_near(wall_color(tab, 6.0, 13.8), second_ink)
}

test "the map shades the part of the wall that the next fill will wet" {
  tab = open_pool()
  tab.type("Depth", "200")
  tab.click("2 bricks")
  tab.type("Side", "9")
  expect wall_color(tab, 3.2, 24.0).a > 0 and wall_color(tab, 3.2, 26.0).a == 0
  expect wall_color(tab, 9.2, 14.0).a > 0 and wall_color(tab, 9.2, 16.0).a == 0
}

test "on a phone, one fill's tag doesn't cover another's" {
  // Both lines of the hole at 20 cm are highest at 12 o'clock, where they're 9 mm apart.
  tab = open_marked_pool(:skewers, 2, [Tilt {}, Tilt { bricks: 1, side: 6 }])
  tab.resize(360, 740)
  wait(200ms)

  // Nothing but its tag has the flat fill's color this far above its line.
  row = List.filled_by(40, i => wall_color(tab, 0.0, 20.0, offset: (6.0 * F64(i), -6.0)))
  expect row.any(color => is_near(color, first_ink))
}

// Looks at the three places where a line is farthest from the others. Lines that are 2 mm apart
// overlap all the way, so it looks at both edges, which takes a fine screen.
fn is_unfaded(tab: BrowserTab, lines: [Bend], line: Bend) -> Bool {
  others = lines.filter(other => other != line)
  clearest = List
    .filled_by(66, step => step + 3)
    .sorted_by(
      bearing => others
        .map(other => (height_at(other, bearing) - height_at(line, bearing)).abs())
        .sorted()
    )
  clearest[63..].all(
    bearing => [-0.1, 0.1].all(
      edge => wall_color(tab, F64(bearing) / 6.0, F64(height_at(line, bearing)) / 10.0 + edge).a
        > 200
    )
  )
}

fn height_at(line: Bend, bearing: Int) -> Int { line.level - line.tilt.rise_at(bearing) }

test "the wall counts lines only while one is marked" {
  tab = open_pool()
  put_guess(tab, 50, 1.667, 20.0)
  run_fill(tab)
  expect tally(tab) == "" and tab.is_visible("85 L/h still to mark")
  click_graph(tab, bend_at_20_cm)
  expect tally(tab) == "1 of 1 line explained" and tab.is_visible("35 L/h still to mark")
  tab.click("Erase the mark at 20 cm")
  expect tally(tab) == ""
}

test "lines fade if they don't suit the chalk, or once they're explained" {
  set_time_limit(120s)
  tab = open_marked_fills(:cactus, 4242, three_fills)
  tab.resize(1366, 768, pixel_ratio: 3.0)
  lines = all_lines(game_after(:cactus, 4242, three_fills))
  for (tool, count) in [("Chalk 20", 3), ("Chalk 35", 6), ("Chalk 50", 6), ("Patch", 14)] {
    tab.click(tool)
    expect lines.count(line => is_unfaded(tab, lines, line)) == count and tally(tab) == ""
  }

  twins = lines.first_where(line => line.size == 85) else panic("two holes are 20 cm up")
  put_guess(tab, 35, 11.833, 20.0)
  expect tally(tab) == "2 of 14 lines explained" and is_unfaded(tab, lines, twins)
  put_guess(tab, 50, 3.0, 20.0)
  expect tally(tab) == "5 of 14 lines explained" and not is_unfaded(tab, lines, twins)
  expect tab.is_visible("3:00, 20 cm up · 3 lines: 85, 50, 50")

  put_guess(tab, 20, 6.5, 10.0)
  put_guess(tab, 35, 4.667, 24.0)
  put_guess(tab, 50, 7.167, 26.0)
  tab.click("Patch")
  expect tally(tab) == "14 of 14 lines explained"
  expect not lines.any(line => is_unfaded(tab, lines, line))
  expect tab.texts(css(".meter strong, .kit")) == ["725 L", "3", "5 patches left"]
}

// A flat line's tag is at its left end. This looks at the one at 20 cm, just above the line itself.
fn tag_opacity(tab: BrowserTab) -> Int { wall_color(tab, 0.333, 20.0, offset: (0.0, -6.0)).a }

test "an explained line loses its tag, but one that doesn't suit the chalk keeps a faded one" {
  tab = open_marked_pool(:skewers, 2, [Tilt {}])
  tab.type("Depth", "80")
  expect tag_opacity(tab) == 255
  tab.click("Chalk 35")
  expect 0 < tag_opacity(tab) < 100
  put_guess(tab, 50, 6.0, 20.0)
  expect tag_opacity(tab) == 0
}

test "a guess where lines meet by chance explains three, and dragging it to the hole explains the rest" {
  tab = open_marked_fills(:cat, 59, three_fills)
  put_guess(tab, 50, 10.667, 18.0)
  expect tally(tab) == "3 of 12 lines explained"
  expect tab.is_visible("10:40, 18 cm up · 3 lines: 50, 50, 50")
  for (hour, height) in [(9.167, 20.0), (11.167, 10.0), (1.667, 8.0), (6.0, 30.0)] {
    put_guess(tab, 50, hour, height)
  }

  expect tab.is_visible("No chalk left. Drag a guess here.")
  expect tally(tab) == "10 of 12 lines explained"
  drag_on_wall(tab, (10.667, 18.0), (1.5, 18.0))
  expect tally(tab) == "12 of 12 lines explained"
}

// Reads what the cursor says of a guess, which has to agree with how it's drawn.
fn verdict(tab: BrowserTab, hour: F64, centimeters: F64) -> Text {
  point_at_wall(tab, hour, centimeters)
  said = wall_readout(tab)
  fill = said.cut_text(" · ruled out by ").1
  strike_ink = TestColor { r: 0xf0, g: 0x40, b: 0x4f, a: 255 }
  is_struck = is_near(wall_color(tab, hour, centimeters, offset: (8.0, -8.0)), strike_ink)
  expect is_struck == (fill is not none)
  fill else "stands"
}

fn mark_bends(tab: BrowserTab) {
  tab.focus(css("#graph"))
  while not tab.is_visible("Every bend is marked") {
    tab.press("shift+down")
    tab.press("enter")
  }
}

test "a fill rules out a guess only while all of its bends are marked" {
  set_time_limit(120s)
  tab = open_marked_fills(:skewers, 2, three_fills[..2])
  put_guess(tab, 50, 4.333, 20.0)
  expect tally(tab) == "2 of 4 lines explained"
  tab.type("Depth", "330")
  tab.click("2 bricks")
  tab.type("Side", "6")
  run_fill(tab)
  expect verdict(tab, 4.333, 20.0) == "stands"

  mark_bends(tab)
  expect tab.texts(css(".marks button")) == ["21.8 cm", "18.2 cm"]
  expect verdict(tab, 4.333, 20.0) == "fill 3" and tally(tab) == "2 of 6 lines explained"
  expect tab.is_visible("4:20, 20 cm up · 2 lines: 50, 50 · ruled out by fill 3")
  tab.click("Erase the mark at 18.2 cm")
  expect verdict(tab, 4.333, 20.0) == "stands"
  put_guess(tab, 35, 1.667, 20.0)
  expect verdict(tab, 1.667, 20.0) == "fill 1"
}

test "a fill that loses nothing rules out a guess that it wet, but not until it's been played back" {
  tab = open_pool()
  put_guess(tab, 35, 4.0, 8.0)
  put_guess(tab, 35, 7.667, 10.0)
  tab.type("Depth", "100")
  tab.click("Run a test fill")
  wait(2s)
  expect verdict(tab, 4.0, 8.0) == "stands" and verdict(tab, 7.667, 10.0) == "stands"
  wait(1s)
  expect verdict(tab, 4.0, 8.0) == "fill 1" and verdict(tab, 7.667, 10.0) == "stands"
  expect tally(tab) == ""
}

test "a guess is excused by the patches that a fill was run with, and not those that are on now" {
  tab = open_pool()
  click_wall(tab, 7.667, 10.0)
  run_fill(tab)
  click_graph(tab, last_bend)
  put_guess(tab, 35, 7.667, 10.0)
  put_guess(tab, 35, 4.0, 10.0)
  expect tab.is_visible("1 patch left")
  expect verdict(tab, 7.667, 10.0) == "stands" and verdict(tab, 4.0, 10.0) == "fill 1"

  tab.click("Patch")
  for (hour, kit) in [(7.667, "2 patches left"), (4.0, "1 patch left")] {
    click_wall(tab, hour, 10.0)
    expect tab.is_visible(kit)
    expect verdict(tab, 7.667, 10.0) == "stands" and verdict(tab, 4.0, 10.0) == "fill 1"
  }
}

test "the wall says that the patches have run out, until the cursor moves or a tool is chosen" {
  tab = open_on_laptop()
  for hour in [3.0, 6.0, 9.0] { click_wall(tab, hour, 30.0) }
  expect wall_readout(tab) == "No patches left. Drag one here."
  point_at_wall(tab, 10.0, 30.0)
  expect wall_readout(tab) == "10:00, 30 cm up"
  click_wall(tab, 9.0, 30.0)
  expect wall_readout(tab) == "No patches left. Drag one here."
  tab.press_in("Chalk 20", "enter")
  expect wall_readout(tab) == "9:00, 30 cm up"
}

import test_tabs { BrowserTab, css, wait }
import ../../playing {
  click_graph, click_wall, first_ink, is_near, last_bend, open_hole_ink, open_marked_fills,
  open_marked_pool, open_pool, point_at_wall, put_guess, run_fill, second_ink, show_the_holes,
  tally, wall_color,
}
import ../../rules/bends { Bend }
import ../../rules/sample_games { all_lines, game_after, three_fills }
import ../../rules/tilt { Tilt }

with test_tabs

test "the waterlines of a flat fill and a tilted one both pass through the hole" {
  tab = open_pool()
  run_fill(tab)
  expect not is_near(wall_color(tab, 5.5, 10.0), first_ink)
  click_graph(tab, last_bend)
  for hour in [2.5, 5.5, 7.667] { expect is_near(wall_color(tab, hour, 10.0), first_ink) }

  // The hole is 40 degrees from the bricks, so it rises by 8.8 cm of their 10.
  tab.click("2 bricks")
  tab.type("Side", "9")
  run_fill(tab)
  click_graph(tab, last_bend)
  for (hour, height) in [(7.667, 10.0), (9.0, 8.8), (6.0, 13.8), (2.9, 18.8)] {
    expect is_near(wall_color(tab, hour, height), second_ink)
  }

  for (hour, readout) in [
    (7.667, "7:40, 10 cm up · 2 lines: 35, 35"),
    (5.0, "5:00, 10 cm up · 1 line: 35"),
  ] {
    point_at_wall(tab, hour, 10.0)
    expect tab.is_visible(readout)
  }

  tab.click("Erase the mark at 18.8 cm")
  expect not is_near(wall_color(tab, 6.0, 13.8), second_ink)
}

test "the map shades the part of the wall that the next fill will wet" {
  tab = open_pool()
  tab.type("Depth", "200")
  tab.click("2 bricks")
  tab.type("Side", "9")
  expect wall_color(tab, 3.2, 24.0).a > 0 and wall_color(tab, 3.2, 26.0).a == 0
  expect wall_color(tab, 9.2, 14.0).a > 0 and wall_color(tab, 9.2, 16.0).a == 0
}

test "on a phone, one fill's tag doesn't cover another's" {
  // Both lines of the hole at 20 cm are highest at 12 o'clock, where they're 9 mm apart.
  tab = open_marked_pool(:skewers, 2, [Tilt {}, Tilt { bricks: 1, side: 6 }])
  tab.resize(360, 740)
  wait(200ms)

  // Nothing but its tag has the flat fill's color this far above its line.
  row = List.filled_by(40, i => wall_color(tab, 0.0, 20.0, offset: (6.0 * F64(i), -6.0)))
  expect row.any(color => is_near(color, first_ink))
}

// Looks at the three places where a line is farthest from the others. Lines that are 2 mm apart
// overlap all the way, so it looks at both edges, which takes a fine screen.
fn is_unfaded(tab: BrowserTab, lines: [Bend], line: Bend) -> Bool {
  others = lines.filter(other => other != line)
  clearest = List
    .filled_by(66, step => step + 3)
    .sorted_by(
      bearing => others
        .map(other => (height_at(other, bearing) - height_at(line, bearing)).abs())
        .sorted()
    )
  clearest[63..].all(
    bearing => [-0.1, 0.1].all(
      edge => wall_color(tab, F64(bearing) / 6.0, F64(height_at(line, bearing)) / 10.0 + edge).a
        > 200
    )
  )
}

fn height_at(line: Bend, bearing: Int) -> Int { line.level - line.tilt.rise_at(bearing) }

test "lines fade if they don't suit the chalk, or once they're explained" {
  set_time_limit(120s)
  tab = open_marked_fills(:cactus, 4242, three_fills)
  tab.resize(1366, 768, pixel_ratio: 3.0)
  lines = all_lines(game_after(:cactus, 4242, three_fills))
  for (tool, count) in [("Chalk 20", 3), ("Chalk 35", 6), ("Chalk 50", 6), ("Patch", 14)] {
    tab.click(tool)
    expect lines.count(line => is_unfaded(tab, lines, line)) == count and tally(tab) == ""
  }

  twins = lines.first_where(line => line.size == 85) else panic("two holes are 20 cm up")
  put_guess(tab, 35, 11.833, 20.0)
  expect tally(tab) == "2 of 14 lines explained" and is_unfaded(tab, lines, twins)
  put_guess(tab, 50, 3.0, 20.0)
  expect tally(tab) == "5 of 14 lines explained" and not is_unfaded(tab, lines, twins)
  expect tab.is_visible("3:00, 20 cm up · 3 lines: 85, 50, 50")

  put_guess(tab, 20, 6.5, 10.0)
  put_guess(tab, 35, 4.667, 24.0)
  put_guess(tab, 50, 7.167, 26.0)
  tab.click("Patch")
  expect tally(tab) == "14 of 14 lines explained"
  expect not lines.any(line => is_unfaded(tab, lines, line))
  expect tab.texts(css(".meter strong, .kit")) == ["725 L", "3", "5 patches left"]
}

// A flat line's tag is at its left end. This looks at the one at 20 cm, just above the line itself.
fn tag_opacity(tab: BrowserTab) -> Int { wall_color(tab, 0.333, 20.0, offset: (0.0, -6.0)).a }

test "an explained line loses its tag, but one that doesn't suit the chalk keeps a faded one" {
  tab = open_marked_pool(:skewers, 2, [Tilt {}])
  tab.type("Depth", "80")
  expect tag_opacity(tab) == 255
  tab.click("Chalk 35")
  expect 0 < tag_opacity(tab) < 100
  put_guess(tab, 50, 6.0, 20.0)
  expect tag_opacity(tab) == 0
}

test "the holes show only once the player has given up" {
  tab = open_pool()
  run_fill(tab)
  expect not is_near(wall_color(tab, 7.667, 10.0), open_hole_ink)
  show_the_holes(tab)
  expect is_near(wall_color(tab, 7.667, 10.0), open_hole_ink)
  expect tab.is_visible("The pool wins this one") and tab.is_visible("The skewers, 0 stars")
  click_wall(tab, 7.667, 10.0)
  expect tab.is_visible("2 patches left")
}

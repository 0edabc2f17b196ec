import test_tabs { BrowserTab, TestColor, css, wait }
import ../playing {
  click_graph, first_ink, is_near, on_wall, open_marked_pool, open_pool, run_fill, second_ink,
}
import ../rules/tilt { Tilt }

with test_tabs

fn color_at(tab: BrowserTab, hour: F64, centimeters: F64) -> TestColor {
  (x, y) = on_wall(tab, hour, centimeters)
  tab.color_at(css("#wall"), x, y)
}

test "the waterlines of a flat fill and a tilted one both pass through the hole" {
  tab = open_pool()
  run_fill(tab)
  expect not is_near(color_at(tab, 5.5, 10.0), first_ink)
  click_graph(tab, 0.877, 0.95)
  for hour in [2.5, 5.5, 7.667] { expect is_near(color_at(tab, hour, 10.0), first_ink) }

  // The hole is 40 degrees from the bricks, so it rises by 8.8 cm of their 10.
  tab.click("2 bricks")
  tab.type("Side", "9")
  run_fill(tab)
  click_graph(tab, 0.877, 0.94)
  for (hour, height) in [(7.667, 10.0), (9.0, 8.8), (6.0, 13.8), (2.9, 18.8)] {
    expect is_near(color_at(tab, hour, height), second_ink)
  }

  for (hour, readout) in [
    (7.667, "7:40, 10 cm up · 2 lines: 35, 35"),
    (5.0, "5:00, 10 cm up · 1 line: 35"),
  ] {
    (x, y) = on_wall(tab, hour, 10.0)
    tab.point_at(css("#wall"), x, y)
    expect tab.is_visible(readout)
  }

  tab.click("Erase the mark at 18.8 cm")
  expect not is_near(color_at(tab, 6.0, 13.8), second_ink)
}

test "the map shades the part of the wall that the next fill will wet" {
  tab = open_pool()
  tab.type("Depth", "200")
  tab.click("2 bricks")
  tab.type("Side", "9")
  expect color_at(tab, 3.2, 24.0).a > 0 and color_at(tab, 3.2, 26.0).a == 0
  expect color_at(tab, 9.2, 14.0).a > 0 and color_at(tab, 9.2, 16.0).a == 0
}

test "on a phone, one fill's tag doesn't cover another's" {
  // Both lines of the hole at 20 cm are highest at 12 o'clock, where they're 9 mm apart.
  tab = open_marked_pool(:skewers, 2, [Tilt {}, Tilt { bricks: 1, side: 6 }])
  tab.resize(360, 740)
  wait(200ms)

  // Nothing but its tag has the flat fill's color this far above its line.
  (left, y) = on_wall(tab, 0.0, 20.0)
  row = List.filled_by(40, i => tab.color_at(css("#wall"), left + 6.0 * F64(i), y - 6.0))
  expect row.any(color => is_near(color, first_ink))
}

import test_tabs { BrowserTab, TestColor, css, wait }
import ../playing {
  account, chalk_ink, click_graph, click_wall, first_ink, is_near, on_graph, open_pool, put_guess,
  run_fill, second_ink,
}

with test_tabs

// A flat, full pool loses 200 L at 85 L/h and then 100 L at 35 L/h, which takes 5.21 hours. Its
// graph is 5.94 hours wide, and runs from 41.5 cm down to 8.5 cm.
fn graph_color(tab: BrowserTab, hours: F64, centimeters: F64) -> TestColor {
  (x, y) = on_graph(tab, hours / 5.94, (41.5 - centimeters) / 33.0)
  tab.color_at(css("#graph"), x, y)
}

test "the curve bends at each hole, and ends flat" {
  tab = open_pool()
  for ink in [first_ink, second_ink] {
    run_fill(tab)
    for (hours, level) in [(1.176, 30.0), (2.353, 20.0), (3.782, 15.0), (5.21, 10.0), (5.8, 10.0)] {
      expect is_near(graph_color(tab, hours, level), ink)
      expect not is_near(graph_color(tab, hours, level + 1.0), ink)
    }
  }
}

test "the grid lines are at round levels and whole hours" {
  tab = open_pool()
  run_fill(tab)
  expect graph_color(tab, 4.5, 30.0).a > 0 and graph_color(tab, 4.0, 32.5).a > 0
  expect graph_color(tab, 4.5, 32.5).a == 0
}

fn legend(tab: BrowserTab) -> List<Text> { tab.texts(css(".legend")) }

// Follows a stretch of that graph for a dash and a gap, and says whether some of it has this ink,
// but not all. `fall` is in centimeters an hour.
fn is_dashed(
  tab: BrowserTab,
  hours: F64,
  level: F64,
  fall: F64,
  ink: TestColor = chalk_ink,
) -> Bool {
  steps = List.filled_by(8, step => 0.018 * F64(step))
  0 < steps.count(step => is_near(graph_color(tab, hours + step, level - fall * step), ink)) < 8
}

test "the dashed curve is what the fill would have done with the guesses, and its own patches" {
  set_time_limit(120s)
  tab = open_pool()
  tab.resize(1280, 800, pixel_ratio: 2.0)
  put_guess(tab, 50, 1.667, 20.0)
  run_fill(tab)
  expect is_dashed(tab, 1.0, 35.0, 5.0) and is_dashed(tab, 3.86, 20.7, 5.0)
  expect is_dashed(tab, 4.0, 20.0, 0.0) and is_dashed(tab, 5.78, 20.0, 0.0)
  dashed_bend = (4.0 / 5.94, 21.5 / 33.0)
  click_graph(tab, dashed_bend)
  expect tab.is_visible("There’s no new bend here.") and tab.is_visible("85 L/h still to mark")

  put_guess(tab, 35, 7.667, 10.0)
  expect is_dashed(tab, 1.176, 30.0, 8.5) and is_dashed(tab, 3.782, 15.0, 3.5)
  expect is_dashed(tab, 3.782, 15.0, 3.5, ink: first_ink) and not is_dashed(tab, 4.0, 20.0, 0.0)

  tab.click("Patch")
  click_wall(tab, 7.667, 10.0)
  expect is_dashed(tab, 3.782, 15.0, 3.5)
  tab.click("Run a test fill")
  tab.click("Fill 1")
  expect is_dashed(tab, 3.782, 15.0, 3.5) and legend(tab) == ["By your chalk"]
}

test "the axes cut the dashed curve off, and it goes with the last guess" {
  tab = open_pool()
  tab.resize(1280, 800, pixel_ratio: 2.0)
  run_fill(tab)
  for hour in [3.0, 9.0] { put_guess(tab, 50, hour, 2.0) }
  expect is_dashed(tab, 3.0, 10.0, 10.0) and not is_dashed(tab, 3.17, 8.3, 10.0)
  expect is_near(graph_color(tab, 5.21, 10.0), first_ink) and legend(tab) == ["By your chalk"]
  for hour in [3.0, 9.0] { click_wall(tab, hour, 2.0) }
  expect not is_dashed(tab, 3.0, 40.0, 0.0) and legend(tab).is_empty()
}

test "a fill has no dashed curve until it's been played back" {
  tab = open_pool()
  put_guess(tab, 35, 4.0, 8.0)
  put_guess(tab, 35, 7.667, 10.0)
  tab.type("Depth", "100")
  tab.click("Run a test fill")
  wait(2s)
  expect legend(tab).is_empty()
  wait(1s)
  expect legend(tab) == ["By your chalk"] and account(tab) == ["100 L", "0 L", "0 L", "100 L"]
}

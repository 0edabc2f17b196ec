import test_tabs { BrowserTab, css, wait }
import ./playing {
  account, bend_at_20_cm, click_graph, click_wall, last_bend, on_wall, open_on_laptop, open_pool,
  patch_both_holes, point_at_wall, run_fill, wall_readout,
}

with test_tabs

// Lets the fill drain, as a newcomer would, and then marks its two bends.
fn run_and_mark(tab: BrowserTab, upper_bend: (F64, F64)) -> List<Text> {
  tab.click("Run a test fill")
  wait(6s)
  for bend in [upper_bend, last_bend] { click_graph(tab, bend) }
  account(tab)[1..3] + tab.texts(css(".marks button"))
}

test "the worked game in README.md goes as it says" {
  set_time_limit(120s)
  tab = open_on_laptop()
  expect tab.texts(css(".meter dd, .kit")) == ["0 L of 650 L", "0 of 5", "2 patches left"]
  expect run_and_mark(tab, bend_at_20_cm) == ["0 L", "300 L", "20 cm", "10 cm"]

  bend_at_209_mm = (0.191, 0.424)
  bend_at_206_mm = (0.215, 0.454)
  tab.type("Depth", "230")
  tab.click("1 brick")
  tab.type("Side", "6")
  expect run_and_mark(tab, bend_at_209_mm) == ["0 L", "114 L", "20.9 cm", "14.1 cm"]
  tab.type("Side", "9")
  expect run_and_mark(tab, bend_at_206_mm) == ["0 L", "111 L", "20.6 cm", "14.4 cm"]

  point_at_wall(tab, 1.667, 20.0)
  expect wall_readout(tab) == "1:40, 20 cm up · 3 lines: 50, 50, 50"
  point_at_wall(tab, 7.667, 10.0)
  expect wall_readout(tab) == "7:40, 10 cm up · 3 lines: 35, 35, 35"
  patch_both_holes(tab)
  tab.click("Try the final fill")
  wait(3s)
  expect tab.is_visible("It holds!") and tab.is_visible("The skewers, 3 stars")
  expect tab.texts(css(".meter strong")) == ["525 L", "4"]
}

test "a sealed pool earns its stars once the final fill has held, and leads to the next job" {
  tab = open_pool()
  run_fill(tab)
  patch_both_holes(tab)
  tab.click("Try the final fill")
  wait(1s)
  expect not tab.is_visible("It holds!") and tab.is_visible("The skewers, 0 stars")
  wait(2s)
  expect tab.is_visible("It holds!") and tab.is_visible("The skewers, 3 stars")
  expect tab.texts(css(".ending li"))
    == ["Every hole patched", "300 L lost, for a target of 650 L", "2 fills, for a target of 5"]

  tab.click("Next job")
  expect tab.is_visible("3 patches left") and tab.address().starts_with("/?job=darts&pool=")
  expect tab.texts(css(".meter strong")) == ["0 L", "0"]
  tab.reload()
  expect tab.is_visible("The skewers, 3 stars") and tab.is_visible("The darts, 0 stars")
}

test "a final fill that leaks is counted, and the game goes on" {
  tab = open_pool()
  click_wall(tab, 2.167, 20.0)
  click_wall(tab, 7.667, 10.0)
  run_fill(tab, button: "Try the final fill")
  expect tab.texts(css(".meter strong")) == ["200 L", "1"] and not tab.is_visible("It holds!")
  click_wall(tab, 2.167, 20.0)
  click_wall(tab, 2.0, 22.0)
  run_fill(tab, button: "Try the final fill")
  expect tab.is_visible("It holds!")
}

test "a pool can be patched by touch on a phone, where nothing is cut off" {
  tab = open_pool()
  tab.resize(360, 740, pixel_ratio: 3.0)
  run_fill(tab)
  for (hour, height) in [(1.667, 20.0), (7.667, 10.0)] {
    (x, y) = on_wall(tab, hour, height)
    tab.finger_down(css("#wall"), x, y)
    tab.finger_up()
  }

  expect not tab.overflows_horizontally(css("html, .sheet"))
  run_fill(tab, button: "Try the final fill")
  expect tab.is_visible("It holds!")
}

test "the page survives random use" {
  set_time_limit(120s)
  tab = open_pool()
  run_fill(tab)
  tab.run_random_steps(60)
}

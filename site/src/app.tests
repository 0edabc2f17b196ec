import test_tabs { css, wait }
import ./playing { click_wall, on_wall, open_pool, patch_both_holes, run_fill }

with test_tabs

test "a sealed pool earns its stars once the final fill has held, and leads to the next job" {
  tab = open_pool()
  run_fill(tab)
  patch_both_holes(tab)
  tab.click("Try the final fill")
  wait(1s)
  expect not tab.is_visible("It holds!") and tab.is_visible("The skewers, 0 stars")
  wait(2s)
  expect tab.is_visible("It holds!") and tab.is_visible("The skewers, 3 stars")
  expect tab.texts(css(".ending li"))
    == ["Every hole patched", "300 L lost, for a target of 650 L", "2 fills, for a target of 5"]

  tab.click("Next job")
  expect tab.is_visible("3 patches left") and tab.address().starts_with("/?job=darts&pool=")
  expect tab.texts(css(".meter strong")) == ["0 L", "0"]
  tab.reload()
  expect tab.is_visible("The skewers, 3 stars") and tab.is_visible("The darts, 0 stars")
}

test "a final fill that leaks is counted, and the game goes on" {
  tab = open_pool()
  click_wall(tab, 2.167, 20.0)
  click_wall(tab, 7.667, 10.0)
  run_fill(tab, button: "Try the final fill")
  expect tab.texts(css(".meter strong")) == ["200 L", "1"] and not tab.is_visible("It holds!")
  click_wall(tab, 2.167, 20.0)
  click_wall(tab, 2.0, 22.0)
  run_fill(tab, button: "Try the final fill")
  expect tab.is_visible("It holds!")
}

test "a pool can be patched by touch on a phone, where nothing is cut off" {
  tab = open_pool()
  tab.resize(360, 740, pixel_ratio: 3.0)
  run_fill(tab)
  for (hour, height) in [(1.667, 20.0), (7.667, 10.0)] {
    (x, y) = on_wall(tab, hour, height)
    tab.finger_down(css("#wall"), x, y)
    tab.finger_up()
  }

  expect not tab.overflows_horizontally(css("html, .sheet"))
  run_fill(tab, button: "Try the final fill")
  expect tab.is_visible("It holds!")
}

test "the page survives random use" {
  set_time_limit(120s)
  tab = open_pool()
  run_fill(tab)
  tab.run_random_steps(60)
}

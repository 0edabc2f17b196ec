import test_tabs { BrowserTab, css, wait }
import ../playing { is_near, open_hole_ink, open_pool, run_fill, two_holes, wall_color }

with test_tabs

fn has_both_holes_ringed(tab: BrowserTab) -> Bool {
  [wall_color(tab, 1.667, 20.0), wall_color(tab, 7.667, 10.0)].all(
    color => is_near(color, open_hole_ink)
  )
}

test "on a phone, giving up shows the whole map, clear of the advice" {
  tab = open_pool(has_touch: true)
  tab.resize(390, 664)
  run_fill(tab)
  tab.tap("Give up")
  tab.tap("Show the holes")
  wait(1s)
  (map, briefing) = (tab.bounding_box(css("#wall")), tab.bounding_box(css(".briefing")))
  expect briefing.y == 0.0 and briefing.height <= map.y and map.y + map.height <= 664.0
  expect has_both_holes_ringed(tab)
}

test "after giving up, Space and Enter start no new pool until the player goes to the button" {
  tab = open_pool()
  tab.resize(1366, 768)
  run_fill(tab)
  tab.click("Give up")
  tab.click("Show the holes")
  if each(false, true) { tab.reload() }
  for key in ["space", "enter"] { tab.press(key) }
  expect tab.address() == two_holes and has_both_holes_ringed(tab)

  for _ in 0..12 {
    if not tab.is_focused("Another like this") { tab.press("shift+tab") }
  }

  tab.press("enter")
  expect tab.address() != two_holes and tab.address().starts_with("/?job=skewers&pool=")
  expect tab.texts(css(".meter strong")) == ["0 L", "0"]
}

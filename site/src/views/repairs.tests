import test_tabs { BrowserTab, TestColor, css }
import ../playing { click_wall, hold_key, is_near, on_wall, open_pool, run_fill }

with test_tabs

fn has_patch_at(tab: BrowserTab, hour: F64, centimeters: F64) -> Bool {
  (x, y) = on_wall(tab, hour, centimeters)
  is_near(tab.color_at(css("#wall"), x + 3.0, y + 6.0), TestColor { r: 255, g: 193, b: 69, a: 230 })
}

fn point_at(tab: BrowserTab, hour: F64, centimeters: F64) {
  (x, y) = on_wall(tab, hour, centimeters)
  tab.point_at(css("#wall"), x, y)
}

test "there are two patches for two holes, and the final fill waits for both" {
  tab = open_pool()
  expect tab.is_visible("2 patches left")
  click_wall(tab, 3.0, 30.0)
  expect tab.is_visible("1 patch left") and tab.is_disabled("Try the final fill")
  click_wall(tab, 6.0, 30.0)
  click_wall(tab, 9.0, 30.0)
  expect tab.is_visible("No patches left. Drag one here.") and tab.is_enabled("Try the final fill")
  expect [3.0, 6.0, 9.0].map(hour => has_patch_at(tab, hour, 30.0)) == [true, true, false]

  click_wall(tab, 3.2, 31.0)
  expect tab.is_visible("1 patch left") and not has_patch_at(tab, 3.0, 30.0)
}

test "a dragged patch moves, and stops the hole that it lands on" {
  tab = open_pool()
  click_wall(tab, 3.0, 30.0)
  tab.pointer_down()
  point_at(tab, 7.667, 10.0)
  tab.pointer_up()
  point_at(tab, 5.0, 20.0)
  expect has_patch_at(tab, 7.667, 10.0) and not has_patch_at(tab, 3.0, 30.0)
  run_fill(tab)
  expect tab.texts(css(".account dd")) == ["400 L", "0 L", "200 L", "200 L"]
}

test "a drag that's interrupted puts the patch back, and a second finger does nothing" {
  tab = open_pool()
  click_wall(tab, 3.0, 30.0)
  (x, y) = on_wall(tab, 3.0, 30.0)
  tab.finger_down(css("#wall"), x, y)
  tab.finger_move(css("#wall"), x + 200.0, y + 50.0)
  tab.finger_down(css("#wall"), x + 400.0, y, finger: 2)
  tab.cancel_touch()
  expect has_patch_at(tab, 3.0, 30.0) and tab.is_visible("1 patch left")
}

test "the keys place and peel a patch, which shows at both ends if it's across 12 o'clock" {
  tab = open_pool()
  for _ in 0..6 { tab.press_in(css("#wall"), "shift+left") }
  tab.press("up")
  expect tab.is_visible("12:00, 21 cm up")
  tab.press("enter")
  expect has_patch_at(tab, 0.1, 21.0) and has_patch_at(tab, 11.8, 21.0)
  tab.press("left")
  expect tab.is_visible("11:50, 21 cm up")
  tab.press("enter")
  expect tab.is_visible("2 patches left")
}

test "patches can't be changed while the pool drains" {
  tab = open_pool()
  click_wall(tab, 3.0, 30.0)
  tab.click("Run a test fill")
  click_wall(tab, 3.0, 30.0)
  click_wall(tab, 6.0, 30.0)
  expect has_patch_at(tab, 3.0, 30.0) and tab.is_visible("1 patch left")
}

test "the final fill is flat and full, whatever the controls say" {
  tab = open_pool()
  tab.type("Depth", "90")
  tab.click("3 bricks")
  click_wall(tab, 1.667, 20.0)
  click_wall(tab, 7.667, 10.0)
  run_fill(tab, button: "Try the final fill")
  expect tab.texts(css("h3")) == ["40 cm, flat"]
  expect tab.texts(css(".account dd")) == ["400 L", "0 L", "0 L", "400 L"]
}

test "after a reload, each fill still has the patches that it was run with" {
  tab = open_pool()
  click_wall(tab, 7.667, 10.0)
  run_fill(tab)

  // The patch is dragged from the lower hole to the upper one, and later peeled off.
  point_at(tab, 7.667, 10.0)
  tab.pointer_down()
  point_at(tab, 1.667, 20.0)
  tab.pointer_up()
  run_fill(tab)
  click_wall(tab, 1.667, 20.0)
  run_fill(tab)
  click_wall(tab, 7.667, 10.0)
  tab.reload()

  expect tab.texts(css(".meter strong")) == ["800 L", "3"] and tab.is_visible("1 patch left")
  expect has_patch_at(tab, 7.667, 10.0) and not has_patch_at(tab, 1.667, 20.0)
  for fill, flow in [50, 35, 85] {
    tab.click("Fill {fill + 1}")
    expect tab.is_visible("{flow} L/h still to mark")
  }

  click_wall(tab, 1.667, 20.0)
  run_fill(tab, button: "Try the final fill")
  tab.reload()
  expect tab.is_visible("It holds!") and tab.texts(css(".meter strong")) == ["800 L", "4"]
}

test "a key that's held down doesn't peel off the patch that it stuck on" {
  tab = open_pool()
  tab.focus(css("#wall"))
  hold_key(tab, each("enter", "space"))
  expect tab.is_visible("1 patch left")
}

test "the browser's shortcuts don't move the wall's cursor or stick on a patch" {
  tab = open_pool()
  point_at(tab, 4.0, 30.0)
  for key in ["alt+left", "meta+right", "ctrl+shift+left", "ctrl+enter"] {
    tab.press_in(css("#wall"), key)
    expect tab.is_visible("4:00, 30 cm up") and tab.is_visible("2 patches left")
  }

  tab.press("shift+left")
  expect tab.is_visible("3:00, 30 cm up")
}

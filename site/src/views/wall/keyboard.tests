import test_tabs { BrowserTab, css }
import ../../playing {
  chosen_tool, click_wall, has_patch_at, has_slate_at, hold_key, open_on_laptop, open_pool,
  point_at_wall, saved_guesses, saved_patches, two_holes,
}

with test_tabs

test "the keys place and peel a patch, which shows at both ends if it's across 12 o'clock" {
  tab = open_pool()
  for _ in 0..6 { tab.press_in(css("#wall"), "shift+left") }
  tab.press("up")
  expect tab.is_visible("12:00, 21 cm up")
  tab.press("enter")
  expect has_patch_at(tab, 0.1, 21.0) and has_patch_at(tab, 11.8, 21.0)
  tab.press("left")
  expect tab.is_visible("11:50, 21 cm up")
  tab.press("enter")
  expect tab.is_visible("2 patches left")
}

test "a key that's held down doesn't peel off the patch that it stuck on" {
  tab = open_pool()
  tab.focus(css("#wall"))
  hold_key(tab, each("enter", "space"))
  expect tab.is_visible("1 patch left")
}

test "the browser's shortcuts don't move the wall's cursor or stick on a patch" {
  tab = open_pool()
  point_at_wall(tab, 4.0, 30.0)
  for key in ["alt+left", "meta+right", "ctrl+shift+left", "ctrl+enter"] {
    tab.press_in(css("#wall"), key)
    expect tab.is_visible("4:00, 30 cm up") and tab.is_visible("2 patches left")
  }

  tab.press("shift+left")
  expect tab.is_visible("3:00, 30 cm up")
}

test "Enter does nothing in the middle of a drag, and acts where the drag ended" {
  tab = open_on_laptop()
  click_wall(tab, 3.0, 30.0)
  tab.pointer_down()
  point_at_wall(tab, 9.0, 10.0)
  tab.press("enter")
  tab.pointer_up()
  expect saved_patches(tab) == ["9:00, 10 cm up"]
  tab.press("enter")
  expect saved_patches(tab).is_empty()
}

fn slates_on_holes(tab: BrowserTab) -> Int {
  [(1.667, 20.0), (7.667, 10.0)].count(((hour, height)) => has_slate_at(tab, hour, height))
}

test "guesses that were chalked by keyboard belong to the pool's game" {
  tab = open_pool()
  tab.press_in("Chalk 50", "enter")
  tab.focus(css("#wall"))
  for key in List.filled(4, "shift+left") + ["left", "left", "enter"] { tab.press(key) }
  tab.press_in("Chalk 35", "space")
  tab.focus(css("#wall"))
  for key in List.filled(6, "shift+right") + ["shift+down", "shift+down"] { tab.press(key) }
  hold_key(tab, "enter")
  expect saved_guesses(tab) == ["50 at 1:40, 20 cm up", "35 at 7:40, 10 cm up"]
  expect tab.is_disabled("Try the final fill")

  tab.reload()
  expect slates_on_holes(tab) == 2 and chosen_tool(tab) == ["Patch"]
  tab.visit("/?job=skewers&pool=3")
  expect slates_on_holes(tab) == 0
  tab.back()
  expect slates_on_holes(tab) == 2

  tab.click("Chalk 20")
  tab.click("The darts, 0 stars")
  tab.click("Leave")
  expect slates_on_holes(tab) == 0 and chosen_tool(tab) == ["Patch"]
  tab.visit(two_holes)
  expect slates_on_holes(tab) == 0
}

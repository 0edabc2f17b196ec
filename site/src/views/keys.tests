import test_tabs { becomes_true, css, wait }
import ../playing { open_pool, run_fill }

with test_tabs

test "no key that's pressed with Alt, Ctrl or Meta changes anything, on either canvas" {
  set_time_limit(180s)
  tab = open_pool()
  tab.type("Depth", "210")
  run_fill(tab)

  // From here every arrow would move the cursor, and Enter or Space would mark or patch.
  tab.press_in(css(each("#graph", "#wall")), "shift+down")
  before = tab.screen()
  for held in ["alt", "ctrl", "meta", "alt+shift", "ctrl+shift", "meta+shift", "ctrl+alt"] {
    for key in ["left", "right", "up", "down", "enter", "space"] {
      tab.press("{held}+{key}")
      expect tab.screen() == before
    }
  }

  tab.press("enter")
  expect tab.is_visible("Erase the mark at 20 cm") != tab.is_visible("1 patch left")
}

test "the browser gets Alt+Down from a canvas, and scrolls, but doesn't get Down alone" {
  tab = open_pool()
  tab.resize(390, 400)
  canvas = css(each("#graph", "#wall"))
  tab.focus(canvas)
  top = tab.bounding_box(canvas).y
  tab.press("down")
  wait(1s)
  expect tab.bounding_box(canvas).y == top
  tab.press("alt+down")
  expect becomes_true(2s, () => tab.bounding_box(canvas).y < top)
}

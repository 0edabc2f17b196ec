import test_tabs { BrowserTab, css, wait }
import ../playing {
  click_wall, open_marked_fills, open_pool, put_guess, run_fill, saved_guesses, saved_patches,
}
import ../rules/sample_games { three_fills }

with test_tabs

type Pointer = mouse | finger

// Presses whatever is at this point of the window.
fn press_at(tab: BrowserTab, pointer: Pointer, point: (F64, F64)) {
  top = css(if tab.count(css("dialog")) > 0 { "dialog" } else { "html" })
  box = tab.bounding_box(top)
  (x, y) = (point.0 - box.x, point.1 - box.y)
  if pointer == :mouse {
    tab.point_at(top, x, y)
    tab.pointer_down()
    tab.pointer_up()
  } else {
    tab.finger_down(top, x, y)
    tab.finger_up()
  }
}

// Gives the point of the window that it pressed.
fn press_middle(tab: BrowserTab, pointer: Pointer, button: Str) -> (F64, F64) {
  box = tab.bounding_box(button)
  if pointer == :mouse { tab.click(button) } else { tab.tap(button) }
  (box.x + box.width / 2.0, box.y + box.height / 2.0)
}

// Scrolls down from the top, just far enough to see the button.
fn scroll_to(tab: BrowserTab, button: Str, window_height: Int) {
  tab.scroll_by(css("html"), 0.0, -3000.0)
  box = tab.bounding_box(button)
  tab.scroll_by(css("html"), 0.0, max(0.0, box.y + box.height - F64(window_height)).ceil())
}

test "a double press on Patch my guesses leaves the one guess, under its patch" {
  set_time_limit(120s)
  (width, height, pointer) =
    each((1366, 625, Pointer.mouse), (844, 390, Pointer.finger), (820, 1180, Pointer.finger))
  (hour, centimeters, spot) = each((1.667, 20.0, "1:40, 20 cm up"), (9.5, 25.0, "9:30, 25 cm up"))
  tab = open_pool(has_touch: pointer == :finger)
  tab.resize(width, height)
  put_guess(tab, 50, hour, centimeters)
  scroll_to(tab, "Patch my guesses", height)
  press_at(tab, pointer, press_middle(tab, pointer, "Patch my guesses"))
  expect saved_guesses(tab) == ["50 at {spot}"]
  expect saved_patches(tab) == [spot]
}

test "a double tap on Cancel peels off no patch, but a tap a second later does" {
  tab = open_pool(has_touch: true)
  tab.resize(390, 664)
  run_fill(tab)
  click_wall(tab, 3.833, 17.0)
  tab.tap("Give up")
  cancel = press_middle(tab, :finger, "Cancel")
  wait(150ms)
  press_at(tab, :finger, cancel)
  expect saved_patches(tab) == ["3:50, 17 cm up"]
  wait(850ms)
  press_at(tab, :finger, cancel)
  expect saved_patches(tab).is_empty()
}

test "a double click on the help's button sticks on no patch" {
  tab = open_pool()
  tab.resize(1920, 950)
  tab.click("How to play")
  tab.double_click("Back to the roof")
  expect tab.is_visible("2 patches left") and not tab.is_visible("Back to the roof")
}

// One game can have all of these pressed, in this order.
const buttons: List<Text> = [
  "How to play",
  "Back to the roof",
  "Chalk 20",
  "Patch my guesses",
  "Fill 1",
  "Erase the mark at 20 cm",
  "Suggest a tilt",
  "Run a test fill",
  "Skip to the end",
  "The darts, 0 stars",
  "Cancel",
  "Give up",
  "Cancel",
  "The skewers, 0 stars",
  "Leave",
]

test "the second half of a double press changes nothing, whatever the button and the window" {
  set_time_limit(180s)
  (width, height, pointer) = each(
    (1366, 625, Pointer.mouse),
    (1920, 950, Pointer.mouse),
    (390, 664, Pointer.finger),
    (390, 900, Pointer.finger),
    (844, 390, Pointer.finger),
  )
  tab = open_marked_fills(:skewers, 2, three_fills)
  tab.resize(width, height)
  put_guess(tab, 50, 1.667, 20.0)
  for button in buttons {
    wait(1s)
    tab.hover(button)
    (x, y) = press_middle(tab, pointer, button)
    wait(150ms)
    after_one = (button, tab.stored(:session, "diaries"), tab.count(css("dialog")))
    press_at(tab, pointer, (x + 2.0, y - 2.0))
    expect (button, tab.stored(:session, "diaries"), tab.count(css("dialog"))) == after_one
  }
}

test "a second half that slips off a button and onto the map does nothing, even if it's disabled" {
  pointer = each(Pointer.mouse, :finger)
  tab = open_pool()
  tab.press_in("Chalk 20", "enter")
  (button, map) =
    (tab.bounding_box(each("Chalk 35", "Patch my guesses")), tab.bounding_box(css("#wall")))
  x = button.x + button.width / 2.0
  press_at(tab, pointer, (x, button.y + button.height - 1.0))
  wait(500ms)
  press_at(tab, pointer, (x, map.y + 1.0))
  expect saved_guesses(tab).is_empty()
  wait(500ms)
  press_at(tab, pointer, (x, map.y + 1.0))
  expect saved_guesses(tab).size == 1
}

test "a double click beside the help closes it, and sticks on no patch" {
  tab = open_pool()
  map = tab.bounding_box(css("#wall"))
  tab.click("How to play")
  for _ in 0..2 {
    press_at(tab, :mouse, (map.x + map.width - 60.0, map.y + 100.0))
  }

  expect tab.is_visible("2 patches left") and not tab.is_visible("Back to the roof")
}

test "a second half that lands on a slider doesn't move it" {
  pointer = each(Pointer.mouse, :finger)
  tab = open_pool()
  tab.resize(390, 664)
  tab.click("Give up")
  (x, y) = press_middle(tab, pointer, "Cancel")
  slider = tab.bounding_box("Depth")
  tab.scroll_by(css("html"), 0.0, (slider.y + slider.height / 2.0 - y).round())
  press_at(tab, pointer, (x, y))
  expect tab.value("Depth") == "400"
  wait(1s)
  press_at(tab, pointer, (x, y))
  expect tab.value("Depth") != "400"
}

test "quick presses on the map all count, even where a button has just been" {
  pointer = each(Pointer.mouse, :finger)
  tab = open_pool()
  tab.resize(390, 664)
  tab.click("Give up")
  (x, y) = press_middle(tab, pointer, "Cancel")
  for (point, count) in [((x + 80.0, y), 1), ((x, y), 2), ((x, y), 1), ((x, y), 2)] {
    press_at(tab, pointer, point)
    expect saved_patches(tab).size == count
  }
}

import test_tabs { BrowserTab, css, wait }
import ../playing { click_wall, open_pool, patches, put_guess, run_fill, saved_diary }
import ../words

with test_tabs

type Pointer = mouse | finger

// Presses whatever is at this point of the window.
fn press_at(tab: BrowserTab, pointer: Pointer, point: (F64, F64)) {
  page = tab.bounding_box(css("html"))
  (x, y) = (point.0 - page.x, point.1 - page.y)
  if pointer == :mouse {
    tab.point_at(css("html"), x, y)
    tab.pointer_down()
    tab.pointer_up()
  } else {
    tab.finger_down(css("html"), x, y)
    tab.finger_up()
  }
}

// Gives the point of the window that it pressed.
fn press_middle(tab: BrowserTab, pointer: Pointer, button: Str) -> (F64, F64) {
  box = tab.bounding_box(button)
  if pointer == :mouse { tab.click(button) } else { tab.tap(button) }
  (box.x + box.width / 2.0, box.y + box.height / 2.0)
}

// Scrolls down from the top, just far enough to see the button.
fn scroll_to(tab: BrowserTab, button: Str, window_height: Int) {
  tab.scroll_by(css("html"), 0.0, -3000.0)
  box = tab.bounding_box(button)
  tab.scroll_by(css("html"), 0.0, max(0.0, box.y + box.height - F64(window_height)).ceil())
}

test "a double press on Patch my guesses leaves the one guess, under its patch" {
  set_time_limit(120s)
  (width, height, pointer) =
    each((1366, 625, Pointer.mouse), (844, 390, Pointer.finger), (820, 1180, Pointer.finger))
  (hour, centimeters, spot) = each((1.667, 20.0, "1:40, 20 cm up"), (9.5, 25.0, "9:30, 25 cm up"))
  tab = open_pool()
  tab.resize(width, height)
  put_guess(tab, 50, hour, centimeters)
  scroll_to(tab, "Patch my guesses", height)
  press_at(tab, pointer, press_middle(tab, pointer, "Patch my guesses"))
  expect saved_diary(tab).guesses.map(guess => words.spot(guess.spot)) == [spot]
  expect patches(tab) == [spot] and tab.is_visible("Stuck on 1 patch.")
}

test "a double tap on Cancel peels off no patch, but a tap a second later does" {
  tab = open_pool()
  tab.resize(390, 664)
  run_fill(tab)
  click_wall(tab, 3.833, 17.0)
  tab.tap("Give up")
  cancel = press_middle(tab, :finger, "Cancel")
  wait(150ms)
  press_at(tab, :finger, cancel)
  expect patches(tab) == ["3:50, 17 cm up"]
  wait(850ms)
  press_at(tab, :finger, cancel)
  expect patches(tab).is_empty()
}

test "a double click on the help's button sticks on no patch" {
  tab = open_pool()
  tab.resize(1920, 950)
  tab.click("How to play")
  tab.double_click("Back to the roof")
  expect tab.is_visible("2 patches left") and not tab.is_visible("Back to the roof")
}

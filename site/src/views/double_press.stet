// Keeps the second half of a double press on a button from reaching anything else. The first half
// may have closed a dialog or scrolled the page, and so put the map or another button there.
// Stet drops some of these by itself (stet doc PAGES.unasked), but none on the map or a slider.
import browser
import ../paint/pen { Point }
import ./measuring { in_window }

// The map acts before the browser has said whether a press is a second half. So that goes by how
// soon it comes, and how many pixels away.
const longest_gap = 750ms
const mouse_reach = 16.0
const finger_reach = 32.0

data Press { button: Element, point: Point }

var first_half: Press? = none
var is_second_half = false

task await_second_half {
  run while @first_half is not none

  // A slider follows the touch itself. This listener delays scrolling, so it ends with the task.
  window.on_touchstart(event => spare_sliders(event), capture: true, passive: false)
  await sleep(longest_gap)
  @first_half = none
}

// What's around a dialog counts as a button, since a click there can close it.
fn button_of(event: Event) -> Element? {
  target = try event.target?.as<Element>()
  if target.matches("dialog") { target } else { target.closest("button") }
}

fn is_stray_second_half(event: browser.PointerEvent, first: Press) -> Bool {
  reach = if event.pointer_type == "mouse" { mouse_reach } else { finger_reach }
  in_window(event).distance_to(first.point) <= reach
    and not first.button.is_same_node(button_of(event))
}

fn drop_second_half(event: Event) {
  if not @is_second_half { return }
  event.prevent_default()
  event.stop_immediate_propagation()
}

fn spare_sliders(event: Event) {
  if event.target?.as<HTMLInputElement>() is not none { drop_second_half(event) }
}

fn begin_press(event: browser.PointerEvent) {
  @is_second_half = @first_half is some(first) and is_stray_second_half(event, first)
  if not @is_second_half { @first_half = none }
  drop_second_half(event)
}

fn end_press(event: browser.PointerEvent) {
  if not @is_second_half and button_of(event) is some(button) {
    @first_half = Press { button, point: in_window(event) }
  }
}

fn click(event: browser.PointerEvent) {
  is_by_key = event.detail == 0
  if is_by_key { return }
  drop_second_half(event)

  // A tap that just misses a button can still click it.
  end_press(event)
}

pub fn listen() {
  window.on_pointerdown(event => begin_press(event), capture: true)
  window.on_pointerup(event => end_press(event), capture: true)
  window.on_click(event => click(event), capture: true)

  // A tap would still move the focus, which it does with this event.
  window.on_mousedown(event => drop_second_half(event), capture: true)
}

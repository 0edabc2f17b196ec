// What a mouse, a pen or a finger does on the wall: it puts on, drags and takes off pieces.
import browser
import ../../paint/pen { Point, at }
import ../../rules/tool { Tool }
import ../../rules/wall { Spot }
import ../../state/session
import ../measuring { in_window }
import ./cursor
import ./picture

// A press that moves fewer pixels than this is a click.
const drag_threshold = 5.0

// This is a piece that a pointer is holding. `home` is where it was when it was pressed, and `tool`
// is what it was pressed with, since another can be chosen during a drag. `pressed_at` is in the
// window, so that a scroll doesn't turn a click into a drag.
data Grip {
  pointer: Int,
  tool: Tool,
  piece: Int,
  pressed_at: Point,
  home: Spot,
  is_new: Bool,
  has_moved: Bool = false,
}

var grip: Grip? = none

pub live is_holding = @grip is not none

// Another game can open while a pointer still holds one of the old one's pieces.
task drop_grip {
  restart on session.games_opened

  @grip = none
}

fn spot_under(event: PointerEvent) -> Spot { picture.frame.spot_at(at(event.x, event.y)) }

pub fn begin_press(event: PointerEvent) {
  if event.button != 0 or @grip is not none { return }
  spot = spot_under(event)
  cursor.move_to(spot)
  if not session.can_act { return }
  found = session.tool.piece_at(session.game, spot)
  piece = found else cursor.put_on(session.tool, spot) else return
  home = session.tool.spot_of(session.game, piece)
  @grip = Grip {
    pointer: event.id,
    tool: session.tool,
    piece,
    pressed_at: in_window(browser.event_of(event.handle)),
    home,
    is_new: found is none,
  }
}

pub fn drag(event: PointerEvent) {
  spot = spot_under(event)
  cursor.move_to(spot)
  held = @grip else return
  if held.pointer != event.id { return }
  distance = in_window(browser.event_of(event.handle)).distance_to(held.pressed_at)
  if not held.has_moved and distance < drag_threshold { return }
  session.move(held.tool, held.piece, spot)
  @grip = Grip { ..held, has_moved: true }
}

// A click on a piece that was already there takes it off.
pub fn end_press(event: PointerEvent) {
  held = take_grip(event) else return
  if not held.is_new and not held.has_moved { cursor.take_off(held.tool, held.piece) }
}

// The browser has interrupted the press, so what it did is undone.
pub fn cancel_press(event: PointerEvent) {
  held = take_grip(event) else return
  if held.is_new {
    cursor.take_off(held.tool, held.piece)
  } else {
    session.move(held.tool, held.piece, held.home)
  }
}

// Gives the piece that this pointer held, if any.
fn take_grip(event: PointerEvent) -> Grip? {
  if @grip?.pointer == event.id { @grip.take() } else { none }
}

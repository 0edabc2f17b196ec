// What the keys do on the wall.
import ../../rules/wall { Spot, rim, spot_near, steps_around, steps_per_hour }
import ../../state/session
import ../keys
import ./cursor
import ./pointer

pub fn handle_key(event: KeyEvent) {
  if keys.is_for_browser(event) or pointer.is_holding { return }
  spot = cursor.place else spot_near(steps_around / 2, rim / 2)
  (around, up) = if event.shift { (steps_per_hour, 50) } else { (1, 10) }
  match event.key {
    "ArrowLeft" => cursor.move_to(spot_near(spot.bearing - around, spot.height))
    "ArrowRight" => cursor.move_to(spot_near(spot.bearing + around, spot.height))
    "ArrowUp" => cursor.move_to(spot_near(spot.bearing, spot.height + up))
    "ArrowDown" => cursor.move_to(spot_near(spot.bearing, spot.height - up))
    "Enter" | " " => if not event.repeat { put_on_or_take_off(spot) }
    else => return
  }

  keys.keep_from_browser(event)
}

fn put_on_or_take_off(spot: Spot) {
  if session.tool.piece_at(session.game, spot) is some(piece) {
    cursor.take_off(session.tool, piece)
  } else {
    _ = cursor.put_on(session.tool, spot)
  }
}

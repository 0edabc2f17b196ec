// A guess on the wall, which is a round slate with its size chalked on it.
import ../rules/pool { Hole }
import ../rules/wall { Spot, steps_around }
import ./inks
import ./pen { Pen, Point }
import ./unrolled_wall { Frame }

const radius = 9.5
const step_aside = 2.0 * radius

pub fn draw(pen: Pen, frame: Frame, guess: Hole, holes_shown: [Hole]) {
  for point in points_of(frame, guess.spot) {
    slate = place_slate(frame, point, holes_shown)
    pen.ring(point, radius, inks.dark, 1.5)
    pen.dot(slate, radius, inks.dark)
    pen.write("{guess.size.liters_an_hour}", slate.plus(0.0, 0.5), inks.paper)
  }
}

// 12 o'clock is at both ends of the map.
pub fn points_of(frame: Frame, spot: Spot) -> List<Point> {
  bearings: List<Int> = if spot.bearing == 0 { [0, steps_around] } else { [spot.bearing] }
  bearings.map(bearing => frame.point_of(bearing, spot.height))
}

// Once the holes are shown, a slate that would hide one steps aside, and leaves a ring in its
// place.
fn place_slate(frame: Frame, point: Point, holes_shown: [Hole]) -> Point {
  holes = holes_shown.flat_map(hole => points_of(frame, hole.spot))
  ways = [(0.0, 0.0), (0.0, -1.0), (0.0, 1.0), (-1.0, 0.0), (1.0, 0.0)]
  choices = ways.map(((x, y)) => point.plus(x * step_aside, y * step_aside))
  choices.first_where(
    choice => frame.has(choice) and holes.all(hole => hole.distance_to(choice) > step_aside - 2.0)
  ) else point
}

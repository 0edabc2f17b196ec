// A guess on the wall, which is a round slate with its size chalked on it.
import ../rules/pool { Hole, HoleSize }
import ../rules/wall { Spot, steps_around }
import ./inks
import ./pen { Pen, Point }
import ./unrolled_wall { Frame }

const radius = 9.5
const clearance = 17.5
const label_width = 34.0
const label_height = 14.0
const strike_ink = "#f0404f"

// These are where a slate may go, from its guess, and a label, from its slate. The best come first.
const slate_offsets = [(0.0, 0.0), (0.0, -19.0), (0.0, 19.0), (-19.0, 0.0), (19.0, 0.0)]
const label_offsets = [(29.0, 0.0), (-29.0, 0.0), (0.0, 19.0), (0.0, -19.0)]

// This names the fill that rules a guess out.
pub data Label { fill_number: Int, place: Point }

pub data Slate { size: HoleSize, guessed: Point, place: Point, label: Label? }

// Once the holes are shown, a slate that would hide one steps aside, and leaves a ring in its
// place.
pub fn lay_out(
  frame: Frame,
  guesses: [Hole],
  ruled_out_by: [Int?],
  holes_shown: [Hole],
) -> List<Slate> {
  holes = holes_shown.flat_map(hole => points_of(frame, hole.spot))
  var slates = List<Slate>()
  for number, guess in guesses {
    for guessed in points_of(frame, guess.spot) {
      place = find_room(frame, guessed, slate_offsets, clearance, holes)
      label = ruled_out_by[number].map(fill_number => Label { fill_number, place })
      slates.push(Slate { size: guess.size, guessed, place, label })
    }
  }

  var taken = holes + slates.map(slate => slate.place)
  for edit slate in slates {
    if edit slate.label is some(label) {
      others = taken.filter(other => other != label.place)
      label.place = find_room(frame, label.place, label_offsets, label_width, others)
      taken.push(label.place)
    }
  }

  slates
}

// 12 o'clock is at both ends of the map.
fn points_of(frame: Frame, spot: Spot) -> List<Point> {
  bearings: List<Int> = if spot.bearing == 0 { [0, steps_around] } else { [spot.bearing] }
  bearings.map(bearing => frame.point_of(bearing, spot.height))
}

// Takes the first place on the map that's clear, or just the first on the map if none is.
fn find_room(
  frame: Frame,
  from: Point,
  offsets: [(F64, F64)],
  width: F64,
  taken: [Point],
) -> Point {
  places = offsets.map(((x, y)) => from.plus(x, y)).filter(place => frame.has(place))
  places.first_where(
    place => taken.all(
      other => (other.x - place.x).abs() > width or (other.y - place.y).abs() > clearance
    )
  )
    else places.first()
    else from
}

pub fn Slate.places(self) -> List<Point> {
  if @label is some(label) { [@place, label.place] } else { [@place] }
}

pub fn draw(pen: Pen, slates: [Slate]) {
  for label in slates.filter_map(slate => slate.label) {
    corner = label.place.plus(-label_width / 2.0, -label_height / 2.0)
    pen.box(corner, label_width, label_height, inks.paper, radius: 3.0)
    pen.write(
      "fill {label.fill_number + 1}",
      label.place.plus(0.0, 0.5),
      inks.of_fill(label.fill_number),
    )
  }

  for slate in slates {
    pen.ring(slate.guessed, radius, inks.dark, 1.5)
    pen.dot(slate.place, radius, inks.dark)
    if slate.label is not none {
      pen.line(
        [slate.place.plus(-radius, radius), slate.place.plus(radius, -radius)],
        strike_ink,
        2.5,
      )
    }

    pen.write("{slate.size.liters_an_hour}", slate.place.plus(0.0, 0.5), inks.paper)
  }
}

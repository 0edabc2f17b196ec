// The pool's wall, cut at 12 o'clock and laid flat.
import browser
import ../rules/bends { Bend }
import ../rules/fill { Setup }
import ../rules/tilt { Tilt }
import ../rules/wall {
  Spot, patch_reach_around, patch_reach_up, rim, spot_near, steps_around, steps_per_hour,
}
import ../words
import ./inks
import ./pen { Extent, Pen, Point, at }

const left = 50.0
const top = 12.0
const grid_step = 100
const tag_width = 24.0
const tag_height = 14.0

pub data Frame { right: F64, bottom: F64 }

pub fn Frame.new(size: Extent) -> Frame {
  Frame { right: size.width - 14.0, bottom: size.height - 22.0 }
}

pub fn Frame.point_of(self, bearing: Int, height: Int) -> Point {
  at(
    left + (@right - left) * F64(bearing) / F64(steps_around),
    @bottom - (@bottom - top) * F64(height) / F64(rim),
  )
}

pub fn Frame.spot_at(self, point: Point) -> Spot {
  bearing = F64(steps_around) * (point.x - left) / (@right - left)
  height = F64(rim) * (@bottom - point.y) / (@bottom - top)
  centimeters = (height / 10.0).round().to_int_clamped(0, rim)
  spot_near(bearing.round().to_int_clamped(0, steps_around), centimeters * 10)
}

pub fn Frame.has(self, point: Point) -> Bool {
  left <= point.x <= @right and top <= point.y <= @bottom
}

// Leaves out whatever is drawn beyond the wall's edges.
pub fn Frame.clip(self, pen: Pen, draw: fn()) {
  pen.clipped(at(left, top - 1.0), at(@right, @bottom), draw)
}

pub fn draw(pen: Pen, frame: Frame) {
  for height in 0..=rim by grid_step {
    start = frame.point_of(0, height)
    pen.line([start, at(frame.right, start.y)], inks.grid, 1.0)
    pen.write(words.centimeters(height), start.plus(-7.0, 0.0), inks.label, align: :right)
  }

  for hour in 0..=12 {
    foot = frame.point_of(hour * steps_per_hour, 0)
    has_room = frame.right > 600.0 and hour is 3 | 6 | 9
    label = if hour == 0 { "12" } else if has_room { "{hour} o’clock" } else { "{hour}" }
    pen.line([foot, at(foot.x, top)], inks.grid, 1.0)
    pen.write(label, foot.plus(0.0, 12.0), inks.label)
  }
}

// Where the wall has been lifted, the surface meets it lower down.
fn waterline(frame: Frame, tilt: Tilt, level: Int) -> List<Point> {
  List.filled_by(
    steps_around + 1,
    step => frame.point_of(step, level - tilt.rise_at(step % steps_around)),
  )
}

// Shades the part of the wall that the next test fill will put under water.
pub fn draw_plan(pen: Pen, frame: Frame, plan: Setup) {
  surface = waterline(frame, plan.tilt, plan.first_level())
  pen.shape(surface + [at(frame.right, frame.bottom), at(left, frame.bottom)], "#45c8f524")
  pen.dashes(surface, "#3aa5d6", 1.2)
}

pub fn label_plan(pen: Pen, frame: Frame) {
  pen.write(
    "Blue is what the next test fill will wet",
    at(left + 8.0, frame.bottom - 9.0),
    "#2580ab",
    align: :left,
  )
}

fn opacity(is_faded: Bool) -> F64 {
  if is_faded { 0.2 } else { 1.0 }
}

pub fn draw_waterline(pen: Pen, frame: Frame, bend: Bend, is_bold: Bool, is_faded: Bool) {
  width = if is_bold { 4.5 } else { 2.2 }
  line = waterline(frame, bend.tilt, bend.level)
  pen.faded(opacity(is_faded), () => pen.line(line, inks.of_fill(bend.fill_number), width))
}

data Tag { bend: Bend, place: Point }

pub fn draw_tags(pen: Pen, frame: Frame, bends: [Bend], guesses: [Point], fades: fn(Bend) -> Bool) {
  for tag in place_tags(frame, bends, guesses: guesses) { draw_tag(pen, tag, fades(tag.bend)) }
}

fn draw_tag(pen: Pen, tag: Tag, is_faded: Bool) {
  (ink, radius) = (inks.of_fill(tag.bend.fill_number), tag_height / 2.0)
  corner = tag.place.plus(-tag_width / 2.0, -tag_height / 2.0)
  pen.faded(opacity(is_faded), () => pen.box(corner, tag_width, tag_height, ink, radius: radius))
  lettering = if is_faded { inks.label } else { inks.paper }
  pen.write("{tag.bend.size}", tag.place.plus(0.0, 0.5), lettering)
}

// A tag slides along its line from the crest until it has room, and is left out if there's none.
fn place_tags(frame: Frame, bends: [Bend], guesses: [Point] = []) -> List<Tag> {
  var tags = List<Tag>()
  for bend in bends {
    line = waterline(frame, bend.tilt, bend.level)
    crest = if bend.tilt.bricks == 0 { 0 } else { bend.tilt.bearing() + steps_around / 2 }
    choices = List.filled_by(steps_around, step => line[(crest + step) % steps_around])
    place = choices.first_where(choice => has_room(frame, choice, tags, guesses)) else continue
    tags.push(Tag { bend, place })
  }

  tags
}

fn has_room(frame: Frame, place: Point, tags: [Tag], guesses: [Point]) -> Bool {
  left + tag_width / 2.0 <= place.x <= frame.right - tag_width / 2.0
    and top + tag_height / 2.0 <= place.y <= frame.bottom - tag_height / 2.0
    and guesses.all(guess => guess.distance_to(place) >= tag_width)
    and tags.all(
      tag => (tag.place.x - place.x).abs() >= tag_width
        or (tag.place.y - place.y).abs() >= tag_height
    )
}

// A patch that lies across 12 o'clock shows at both ends of the map.
pub fn draw_patch(pen: Pen, frame: Frame, patch: Spot) {
  for turn in [-steps_around, 0, steps_around] {
    bearing = patch.bearing + turn
    corner = frame.point_of(bearing - patch_reach_around, patch.height + patch_reach_up)
    opposite = frame.point_of(bearing + patch_reach_around, patch.height - patch_reach_up)
    outline = [corner, at(opposite.x, corner.y), opposite, at(corner.x, opposite.y), corner]
    pen.faded(0.85, () => pen.shape(outline, inks.patch))
    pen.line(outline, inks.patch_edge, 2.0)
  }
}

pub fn draw_hole(pen: Pen, frame: Frame, hole: Spot, is_patched: Bool) {
  color = if is_patched { "#157a3c" } else { "#d02030" }
  for turn in [0, steps_around] {
    point = frame.point_of(hole.bearing + turn, hole.height)
    pen.dot(point, 8.0, color)
    pen.dot(point, 5.5, inks.paper)
    pen.dot(point, 2.5, color)
  }
}

// Under a guess, the cursor's arms are long enough to stick out.
pub fn draw_cursor(pen: Pen, frame: Frame, spot: Spot, is_under_guess: Bool) {
  point = frame.point_of(spot.bearing, spot.height)
  arm = if is_under_guess { 15.0 } else { 6.0 }
  pen.line([point.plus(-arm, 0.0), point.plus(arm, 0.0)], inks.dark, 1.5)
  pen.line([point.plus(0.0, -arm), point.plus(0.0, arm)], inks.dark, 1.5)
}

// The neighbor's living room, where all the lost water ends up.
import ./pen { Pen, at, scatter }
import ./rooftop { deck_front, height, width }

const ceiling = deck_front + 16.0
const floor = height - 12.0
const skin = "#f0b995"
const outline = "#40304f"

// The water is this deep when the target has just been lost.
const flood_at_target = 34.0
const deepest_flood = 66.0

// `flood` is the water that's been lost, as a share of the target. `flow` is in liters an hour.
pub data Room { flood: F64, flow: Int, is_content: Bool }

pub fn draw(pen: Pen, room: Room, seconds: F64) {
  draw_walls(pen)
  pen.placed(at(52.0, floor), () => draw_lamp(pen))
  pen.placed(at(404.0, floor), () => draw_bookcase(pen))
  pen.placed(at(410.0, floor - 50.0), () => draw_cat(pen, seconds))
  draw_drips(pen, room.flow, seconds)
  pen.placed(at(140.0, floor), () => draw_neighbor(pen, room))
  depth = min(room.flood * flood_at_target, deepest_flood)
  bob = if depth > 10.0 { depth - 10.0 + 1.5 * (seconds * 2.0).sin() } else { 0.0 }
  pen.placed(at(280.0, floor - bob), () => draw_bucket(pen))
  if depth > 0.5 { draw_flood(pen, depth, seconds) }
}

fn draw_walls(pen: Pen) {
  pen.box(at(0.0, deck_front), width, height - deck_front, "#f3dcae")
  for stripe in 0..20 {
    pen.box(at(F64(stripe) * 24.0, ceiling), 10.0, floor - ceiling, "#ecd09b")
  }

  pen.oval(at(240.0, ceiling), 130.0, 13.0, "#8a6a3a33")
  pen.box(at(0.0, deck_front), width, ceiling - deck_front, "#564a68")
  pen.box(at(0.0, deck_front), width, 4.0, "#e2bfa6")
  pen.box(at(0.0, floor - 8.0), width, 8.0, "#fff4e0")
  pen.box(at(0.0, floor), width, height - floor, "#8b5a3c")
}

fn draw_lamp(pen: Pen) {
  pen.dot(at(0.0, -88.0), 42.0, "#fff8d066")
  pen.line([at(0.0, -80.0), at(0.0, -1.0), at(-12.0, -1.0), at(12.0, -1.0)], outline, 3.0)
  pen.shape([at(-12.0, -106.0), at(12.0, -106.0), at(22.0, -78.0), at(-22.0, -78.0)], "#f28f4b")
}

fn draw_bookcase(pen: Pen) {
  spines = ["#c8553d", "#3f7f86", "#f2c14e", "#8a6bb0"]
  pen.box(at(-48.0, -50.0), 96.0, 50.0, "#7a4a32", radius: 2.0)
  pen.box(at(-43.0, -44.0), 86.0, 36.0, "#4f2f22")
  for book in 0..9 {
    tall = 22.0 + 11.0 * scatter(book + 7)
    pen.box(at(-41.0 + F64(book) * 9.0, -8.0 - tall), 8.0, tall, spines[book % spines.size])
  }
}

fn draw_cat(pen: Pen, seconds: F64) {
  pen.line([at(14.0, -4.0), at(27.0, -5.0), at(32.0 + 3.0 * seconds.sin(), -16.0)], outline, 4.0)
  pen.oval(at(0.0, -8.0), 18.0, 9.0, outline)
  pen.dot(at(-16.0, -15.0), 8.0, outline)
  pen.shape(
    [at(-24.0, -16.0), at(-23.0, -28.0), at(-16.0, -20.0), at(-9.0, -28.0), at(-8.0, -16.0)],
    outline,
  )
  for x in [-19.5, -13.0] { pen.dot(at(x, -16.0), 1.6, "#d8f56a") }
}

fn draw_bucket(pen: Pen) {
  pen.shape([at(-14.0, -24.0), at(14.0, -24.0), at(10.0, 0.0), at(-10.0, 0.0)], "#97a3b6")
  pen.oval(at(0.0, -24.0), 14.0, 3.5, "#5f6b82")
}

fn draw_neighbor(pen: Pen, room: Room) {
  pen.box(at(-38.0, -74.0), 76.0, 68.0, "#3f7f6e", radius: 16.0)
  for x in [-48.0, 30.0] { pen.box(at(x, -44.0), 18.0, 44.0, "#32695b", radius: 8.0) }
  for side in [-1.0, 1.0] {
    pen.line([at(side * 9.0, -30.0), at(side * 11.0, -7.0)], "#4d4a6b", 13.0)
    pen.oval(at(side * 14.0, -3.0), 11.0, 4.5, "#c8353d")
  }

  pen.box(at(-20.0, -68.0), 40.0, 42.0, "#c9793f", radius: 13.0)
  pen.shape([at(-7.0, -68.0), at(7.0, -68.0), at(0.0, -52.0)], "#fff4e0")
  pen.line([at(-18.0, -60.0), at(-34.0, -47.0)], "#b56a35", 9.0)
  pen.line([at(18.0, -60.0), at(29.0, -48.0)], "#b56a35", 9.0)
  pen.box(at(-45.0, -58.0), 13.0, 11.0, "#ffffff", radius: 3.0)
  pen.placed(at(0.0, -81.0), () => draw_face(pen, room.is_content))
  if not room.is_content and room.flood > 0.01 { draw_umbrella(pen) }
  for hand in [at(-34.0, -48.0), at(28.0, -51.0)] { pen.dot(hand, 4.5, skin) }
}

fn draw_face(pen: Pen, is_content: Bool) {
  frown = if is_content { -1.0 } else { 1.0 }
  for x in [-14.0, 14.0] { pen.dot(at(x, -3.0), 5.5, "#f4f1ec") }
  pen.dot(at(0.0, 0.0), 15.0, skin)
  for side in [-1.0, 1.0] {
    pen.dot(at(side * 5.5, -1.0), 1.6, outline)
    pen.line([at(side * 3.0, -6.5 + frown), at(side * 9.0, -6.5 - frown)], outline, 1.6)
  }

  mouth =
    List.filled_by(5, i => at(F64(i - 2) * 2.5, 8.0 + frown * (0.6 * F64((i - 2) * (i - 2)) - 1.0)))
  pen.line(mouth, "#8a3b32", 1.6)
}

fn draw_umbrella(pen: Pen) {
  pen.line([at(28.0, -48.0), at(14.0, -128.0)], outline, 2.0)
  canopy = List.filled_by(21, i => {
    along = F64(i - 10) / 10.0
    at(16.0 + 50.0 * along, -105.0 - 7.0 * along - 21.0 * (1.0 - along * along).sqrt())
  })

  pen.shape(canopy, "#c8353d")
}

// Where a drip falls has nothing to do with where the holes are.
fn draw_drips(pen: Pen, flow: Int, seconds: F64) {
  for drip in 0..flow.ceil_div(5) {
    fall = (seconds * 0.9 + scatter(drip + 50)).floor_mod(1.0)
    x = if drip == 0 { 280.0 } else { 90.0 + 280.0 * scatter(drip) }
    pen.oval(at(x, ceiling + 4.0 + (floor - ceiling - 10.0) * fall * fall), 2.2, 4.0, "#1e9fdc")
  }
}

fn draw_flood(pen: Pen, depth: F64, seconds: F64) {
  surface = List.filled_by(
    41,
    i => at(F64(i) * width / 40.0, floor - depth + 1.5 * (F64(i) * 0.7 + seconds * 2.0).sin()),
  )
  pen.shape(surface + [at(width, height), at(0.0, height)], "#1e9fdc99")
  pen.line(surface, "#d8f7ff", 1.5)
}

// The evening sky, the city and the roof that the pool stands on.
import browser
import ./pen { Pen, Point, at, scatter }

pub const width = 480.0
pub const height = 500.0

// The roof's deck runs from the parapet at the back to the cut edge at the front.
const deck_back = 196.0
pub const deck_front = 334.0

pub fn draw(pen: Pen, seconds: F64) {
  draw_sky(pen, seconds)
  draw_skyline(pen, "#c9738a", 105.0, 0)
  draw_skyline(pen, "#6f4a7d", 70.0, 40)
  draw_deck(pen)
  pen.placed(at(432.0, 204.0), () => draw_water_tank(pen))
  draw_string_lights(pen, seconds)
}

fn draw_sky(pen: Pen, seconds: F64) {
  sky = pen.context.create_linear_gradient(0, 0, 0, deck_back)
  sky.add_color_stop(0, "#4b4a94")
  sky.add_color_stop(0.5, "#ec8a8a")
  sky.add_color_stop(0.9, "#ffd28c")
  pen.context.fill_style = sky
  pen.context.fill_rect(0, 0, width, deck_back)
  pen.dot(at(74.0, 104.0), 44.0, "#ffe9b033")
  pen.dot(at(74.0, 104.0), 28.0, "#fff0c2")
  for cloud in 0..4 {
    x = (F64(cloud) * 167.0 + seconds * 3.0).floor_mod(width + 160.0) - 100.0
    y = 22.0 + 56.0 * scatter(cloud + 3)
    pen.box(at(x, y), 84.0, 10.0, "#ffe3d844", radius: 5.0)
    pen.box(at(x + 22.0, y - 8.0), 42.0, 8.0, "#ffe3d844", radius: 4.0)
  }
}

fn draw_skyline(pen: Pen, color: Str, tallest: F64, first_building: Int) {
  for i in 0..13 {
    building = first_building + i
    top = at(
      F64(i) * 39.0 - 14.0 * scatter(building + 20),
      168.0 - tallest * scatter(building) * 0.8,
    )
    pen.box(top, 36.0, deck_back - top.y, color)
    for pane in 0..15 {
      if scatter(building * 15 + pane) < 0.7 { continue }
      corner = top.plus(6.0 + F64(pane % 3) * 10.0, 7.0 + F64(pane / 3) * 11.0)
      pen.box(corner, 4.0, 5.0, "#ffe6a699")
    }
  }
}

fn draw_deck(pen: Pen) {
  pen.box(at(0.0, deck_back - 22.0), width, 22.0, "#93504a")
  for brick in 0..44 {
    row = F64(brick % 2)
    corner = at(F64(brick / 2) * 24.0 - row * 12.0, deck_back - 18.0 + row * 9.0)
    pen.box(corner, 22.0, 7.0, "#a85e52")
  }

  pen.box(at(0.0, deck_back - 26.0), width, 6.0, "#e2bfa6")
  pen.box(at(0.0, deck_back), width, deck_front - deck_back, "#8f8296")
  for seam in -5..=5 {
    back = at(width / 2.0 + F64(seam) * 52.0, deck_back)
    pen.line([back, at(width / 2.0 + F64(seam) * 84.0, deck_front)], "#7f7388", 1.0)
  }

  pen.box(at(0.0, deck_back), width, 12.0, "#2a1f4022")
}

fn draw_water_tank(pen: Pen) {
  iron = "#40304f"
  pen.line(
    [at(-24.0, 0.0), at(-19.0, -62.0), at(24.0, 0.0), at(19.0, -62.0), at(-24.0, 0.0)],
    iron,
    3.0,
  )
  pen.box(at(-28.0, -118.0), 56.0, 58.0, "#80503f", radius: 3.0)
  pen.box(at(-28.0, -118.0), 14.0, 58.0, "#a3694c", radius: 3.0)
  for y in [-104.0, -88.0, -72.0] { pen.line([at(-28.0, y), at(28.0, y)], iron, 1.5) }
  pen.shape([at(-33.0, -117.0), at(0.0, -140.0), at(33.0, -117.0)], iron)
}

fn draw_string_lights(pen: Pen, seconds: F64) {
  wire = List.filled_by(17, i => at(F64(i) * 30.0, 40.0 - 0.55 * F64((i - 8) * (i - 8))))
  pen.line(wire, "#35294d", 1.2)
  for i, hook in wire {
    glow = 0.25 + 0.1 * (seconds * 1.5 + F64(i) * 2.0).sin()
    pen.faded(glow, () => pen.dot(hook.plus(0.0, 5.0), 8.0, "#ffe9a8"))
    pen.dot(hook.plus(0.0, 5.0), 3.2, "#fff3c4")
  }
}

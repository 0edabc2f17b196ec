// The graph of a fill's level against time.
import ../rules/fill { Fill, Reading }
import ../rules/replay { Replay }
import ../words
import ./graph_frame { Frame, left, top }
import ./inks
import ./pen { Pen, at }

const ms_per_minute = 60_000.0

pub fn draw_axes(pen: Pen, frame: Frame) {
  level_step = [10, 20].first_where(step => frame.y_of(0) - frame.y_of(step) >= 24.0) else 50
  for tick in frame.lowest.ceil_div(level_step)..=frame.highest / level_step {
    y = frame.y_of(tick * level_step)
    pen.line([at(left, y), at(frame.right, y)], inks.grid, 1.0)
    pen.write(words.centimeters(tick * level_step), at(left - 7.0, y), inks.label, align: :right)
  }

  minute_step = [1, 2, 5, 10, 20, 30, 60, 120].first_where(
    step => frame.x_of(F64(step) * ms_per_minute) - left >= 56.0
  ) else 300
  minutes = (frame.span_ms * 0.97 / ms_per_minute).to_int_clamped()
  for tick in 0..=minutes / minute_step {
    x = frame.x_of(F64(tick * minute_step) * ms_per_minute)
    pen.line([at(x, top), at(x, frame.bottom)], inks.grid, 1.0)
    label = if minute_step < 60 {
      "{tick * minute_step} min"
    } else {
      "{tick * minute_step / 60} h"
    }

    pen.write(label, at(x, frame.bottom + 12.0), inks.label)
  }
}

pub fn draw(pen: Pen, frame: Frame, replay: Replay, color: Str) {
  draw_shallows(pen, frame, replay.fill.setup.tilt.lift())
  nib = at(frame.x_of(replay.elapsed_ms()), frame.y_of(replay.now().level))
  points = replay.fill.readings[..replay.taken()].map(reading => frame.point_of(reading)) + [nib]
  shade_stretches(pen, frame, replay.fill.readings[..replay.taken()], color)
  pen.line(points, color, 3.0)
  if replay.progress < 1.0 { pen.dot(nib, 5.0, color) }
}

// Its dashes have a pale edge, so that they show where it lies on the real curve.
pub fn draw_chalked(pen: Pen, frame: Frame, fill: Fill) {
  end = frame.point_of(fill.last())
  points = fill.readings.map(reading => frame.point_of(reading)) + [end.plus(frame.right, 0.0)]
  pen.clipped(at(left, top), at(frame.right, frame.bottom), () => {
    pen.dashes(points, inks.paper, 4.0, gap: 9.0)
    pen.dashes(points, inks.dark, 2.2, gap: 9.0)
  })
}

// The faster the leak, the darker the shade under the curve, which gives away the gentlest bends.
fn shade_stretches(pen: Pen, frame: Frame, readings: [Reading], color: Str) {
  var start = 0
  for end in 1..readings.size {
    if readings[end].flow == readings[start].flow and end < readings.size - 1 { continue }
    edge = readings[start..=end].map(reading => frame.point_of(reading))
    feet = [at(edge[edge.size - 1].x, frame.bottom), at(edge[0].x, frame.bottom)]
    opacity = 0.04 + 0.3 * F64(readings[start].flow) / F64(readings[0].flow)
    pen.faded(opacity, () => pen.shape(edge + feet, color))
    start = end
  }
}

// Once part of the floor is dry, the level falls faster. That's no hole, so the graph says why.
fn draw_shallows(pen: Pen, frame: Frame, lift: Int) {
  y = max(top, frame.y_of(lift))
  if y > frame.bottom - 20.0 { return }
  pen.box(at(left, y), frame.right - left, frame.bottom - y, "#ffc14530")
  pen.write(
    "Part of the floor is dry",
    at(left + 8.0, frame.bottom - 10.0),
    inks.label,
    align: :left,
  )
}

pub fn draw_mark(pen: Pen, frame: Frame, reading: Reading, color: Str) {
  point = frame.point_of(reading)
  pen.dot(point, 6.5, color)
  pen.dot(point, 3.5, inks.paper)
}

// This lies along the curve at the cursor, so the curve peels away from it at the next bend.
pub fn draw_straightedge(pen: Pen, frame: Frame, fill: Fill, reading: Reading) {
  point = frame.point_of(reading)
  next =
    fill.reading_at(reading.level - 1).map(below => frame.point_of(below)) else point.plus(1.0, 0.0)
  stretch = 130.0 / point.distance_to(next)
  (x, y) = ((next.x - point.x) * stretch, (next.y - point.y) * stretch)
  pen.line([point.plus(-x, -y), point.plus(x, y)], inks.dark, 1.0)
  pen.dot(point, 3.5, inks.dark)
}

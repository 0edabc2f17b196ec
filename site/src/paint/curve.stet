// The graph of a fill's level against time.
import ../rules/replay { Replay }
import ../words
import ./graph_frame { Frame, left, top }
import ./inks
import ./pen { Pen, at }

const ms_per_minute = 60_000.0

pub fn draw_axes(pen: Pen, frame: Frame) {
  level_step = [10, 20].first_where(step => frame.y_of(0) - frame.y_of(step) >= 24.0) else 50
  for tick in frame.lowest.ceil_div(level_step)..=frame.highest / level_step {
    y = frame.y_of(tick * level_step)
    pen.line([at(left, y), at(frame.right, y)], inks.grid, 1.0)
    pen.write(words.centimeters(tick * level_step), at(left - 7.0, y), inks.label, align: :right)
  }

  minute_step = [1, 2, 5, 10, 20, 30, 60, 120].first_where(
    step => frame.x_of(F64(step) * ms_per_minute) - left >= 56.0
  ) else 300
  minutes = (frame.span_ms * 0.97 / ms_per_minute).to_int_clamped()
  for tick in 0..=minutes / minute_step {
    x = frame.x_of(F64(tick * minute_step) * ms_per_minute)
    pen.line([at(x, top), at(x, frame.bottom)], inks.grid, 1.0)
    label = if minute_step < 60 {
      "{tick * minute_step} min"
    } else {
      "{tick * minute_step / 60} h"
    }

    pen.write(label, at(x, frame.bottom + 12.0), inks.label)
  }
}

pub fn draw(pen: Pen, frame: Frame, replay: Replay, color: Str) {
  draw_shallows(pen, frame, replay.fill.setup.tilt.lift())
  nib = at(frame.x_of(replay.elapsed_ms()), frame.y_of(replay.now().level))
  points = replay.fill.readings[..replay.taken()].map(reading => frame.point_of(reading)) + [nib]
  pen.faded(
    0.12,
    () => pen.shape(points + [at(nib.x, frame.bottom), at(left, frame.bottom)], color),
  )
  pen.line(points, color, 3.0)
  if replay.progress < 1.0 { pen.dot(nib, 5.0, color) }
}

// Once part of the floor is dry, the level falls faster. That's no hole, so the graph says why.
fn draw_shallows(pen: Pen, frame: Frame, lift: Int) {
  y = max(top, frame.y_of(lift))
  if y > frame.bottom - 20.0 { return }
  pen.box(at(left, y), frame.right - left, frame.bottom - y, "#ffc14530")
  pen.write(
    "Part of the floor is dry",
    at(left + 8.0, frame.bottom - 10.0),
    inks.label,
    align: :left,
  )
}

// The city celebrates a sealed pool.
import math { tau }
import ./pen { Pen, at, scatter }

const colors = ["#ffe27a", "#ffffff", "#8ff0ff", "#ffb3d1"]
const sparks = 16

pub fn draw(pen: Pen, seconds: F64) {
  for rocket, color in colors {
    time = seconds * 0.55 + F64(rocket) * 0.27 + 0.1
    burst = time.to_int_clamped(0, 1_000_000) * colors.size + rocket
    place = at(40.0 + 340.0 * scatter(burst + 1), 50.0 + 40.0 * scatter(burst + 90))
    pen.placed(place, () => draw_burst(pen, time.floor_mod(1.0), color))
  }
}

// `age` goes from 0 to 1.
fn draw_burst(pen: Pen, age: F64, color: Str) {
  reach = 46.0 * age.sqrt()
  for spark in 0..sparks {
    angle = tau * F64(spark) / F64(sparks)
    tip = at(reach * angle.cos(), reach * angle.sin() + 12.0 * age * age)
    pen.faded(1.0 - age * age, () => pen.line([at(tip.x * 0.7, tip.y * 0.7), tip], color, 2.2))
  }
}

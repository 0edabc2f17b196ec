// What propping up one side does to the wall and to the water.
//
// A level is the depth of the water at the deep end, which is opposite the bricks.
import math { pi }
import ./wall { Bearing, Spot, rim, steps_around, steps_between, steps_per_hour }

pub const brick_height = 50
pub const most_bricks = 3

// The floor is one square meter, so a millimeter of water over all of it is a liter.
pub const ml_per_mm = 1000

pub type Hour = Int where 1 <= it <= 12
pub type Bricks = Int where 0 <= it <= most_bricks
pub type Level = Int where 0 <= it <= rim
type Thousandths = Int where 0 <= it <= 1000

pub data Tilt { bricks: Bricks = 0, side: Hour = 3 }

// This is how much of the lift the wall gets, by the number of steps from the bricks.
const lift_shares: List<Thousandths> = List.filled_by(steps_around / 2 + 1, lift_share)

fn lift_share(steps: Int) -> Thousandths {
  angle = pi * F64(steps) / F64(steps_around / 2)
  (500.0 + 500.0 * angle.cos()).round().to_int_clamped(0, 1000)
}

// Says how far the propped side is above the deep end.
pub fn Tilt.lift(self) -> Int { @bricks * brick_height }

pub fn Tilt.bearing(self) -> Bearing { @side % 12 * steps_per_hour }

// Says how far the foot of the wall at this bearing is above the deep end.
pub fn Tilt.rise_at(self, bearing: Bearing) -> Int {
  claim 0 <= result <= @lift()
  claim if bearing == @side * 6 % 72 { result == @bricks * 50 }
  claim if bearing == (@side + 6) * 6 % 72 { result == 0 }

  (@lift() * lift_shares[steps_between(bearing, @bearing())] + 500) / 1000
}

// This is what the help promises: the nearer a hole is to the bricks, the higher they lift it.
pub proof fn nearer_is_higher(tilt: Tilt, near: Bearing, far: Bearing) {
  require steps_between(near, tilt.bearing()) <= steps_between(far, tilt.bearing())
  claim tilt.rise_at(near) >= tilt.rise_at(far)
}

// Gives the level at which the surface just meets this spot.
pub fn Tilt.level_of(self, spot: Spot) -> Int { spot.height + @rise_at(spot.bearing) }

// The round floor is cut into 25 strips across the slope, and these are their shares of its area.
const strip_areas = [
  14, 24, 31, 35, 39, 42, 45, 47, 48, 49, 50, 51, 50, 51, 50, 49, 48, 47, 45, 42, 39, 35, 31, 24,
  14,
]

const strips = List.filled_by(strip_areas.size, strip => strip)

// Adds up the milliliters over each strip. In shallow water, the highest strips are dry.
fn volume_by_strips(bricks: Bricks, level: Level) -> Int {
  strips.sum(strip => strip_areas[strip] * max(0, level - bricks * (2 * strip + 1)))
}

// Gives the milliliters in the pool at this level.
pub fn Tilt.volume_at(self, level: Level) -> Int {
  if level < @lift() { return volume_by_strips(@bricks, level) }
  (level - @lift() / 2) * ml_per_mm
}

pub proof fn lower_is_less(tilt: Tilt, lower: Level, higher: Level) {
  require lower <= higher
  claim 0 <= tilt.volume_at(lower) <= tilt.volume_at(higher)

  // The two ways of working out a volume agree where they meet.
  prove volume_by_strips(tilt.bricks, tilt.lift()) == tilt.lift() / 2 * ml_per_mm by {
    cases tilt.bricks
  }
}

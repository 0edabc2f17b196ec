// Places on the pool's wall. Every length in the rules is a whole number of millimeters.

pub const rim = 400

// Seen from above, the pool is a clock face. A bearing counts steps of ten minutes from 12 o'clock.
pub const steps_per_hour = 6
pub const steps_around = 12 * steps_per_hour

// A patch reaches this far from its middle, in steps around the wall and in height.
pub const patch_reach_around = 2
pub const patch_reach_up = 20

pub type Bearing = Int where 0 <= it < steps_around
pub type Height = Int where patch_reach_up <= it <= rim - patch_reach_up

pub data Spot { bearing: Bearing, height: Height }

// Gives the nearest spot, for a bearing that may have gone around and a height that may be too far.
pub fn spot_near(bearing: Int, height: Int) -> Spot {
  Spot {
    bearing: bearing.floor_mod(steps_around),
    height: height.clamp(patch_reach_up, rim - patch_reach_up),
  }
}

// Counts the steps from one bearing to another, by the shorter way around.
pub fn steps_between(a: Bearing, b: Bearing) -> Int {
  claim 0 <= result <= steps_around / 2
  claim (a + result) % steps_around == b or (b + result) % steps_around == a

  min((a - b).abs(), steps_around - (a - b).abs())
}

pub fn covers(patch: Spot, spot: Spot) -> Bool {
  // That's 20 minutes of the clock's 720 either way, and 2 cm up or down.
  spec minutes_past = (10 * (spot.bearing - patch.bearing)).floor_mod(720)
  claim result
    == ((minutes_past <= 20 or minutes_past >= 700) and -20 <= spot.height - patch.height <= 20)

  steps_between(patch.bearing, spot.bearing) <= patch_reach_around
    and (patch.height - spot.height).abs() <= patch_reach_up
}

pub fn is_covered(spot: Spot, patches: [Spot]) -> Bool {
  claim result == any patch in patches { covers(patch, spot) }

  patches.any(patch => covers(patch, spot))
}

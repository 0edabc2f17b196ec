// A pool's hidden holes, and the spacing that makes them possible to find.
import ./tilt { Tilt }
import ./wall { Spot, covers, patch_reach_around, patch_reach_up, rim, steps_between }

// Two bends count as separate when their levels are at least this far apart.
pub const bend_gap = 20

// A hole that's under water leaks at a steady rate, which is what makes the bends sharp.
pub table HoleSize | liters_an_hour: Int {
  small            | 20
  medium           | 35
  large            | 50
}

pub data Hole { spot: Spot, size: HoleSize }

pub type Pool { pub readonly holes: List<Hole>, pub readonly telling_tilt: Tilt }
  claim @holes.size > 0
  // At the telling tilt, a full pool has every hole well under water, and its bends are at least
  // 2 cm apart.
  claim every hole in @holes { @telling_tilt.level_of(hole.spot) + bend_gap <= rim }
  claim every later in 0..@holes.size {
    every earlier in 0..later {
      gap = @telling_tilt.level_of(@holes[earlier].spot)
        - @telling_tilt.level_of(@holes[later].spot)
      gap >= 20 or gap <= -20
    }
  }
  claim every later in 0..@holes.size {
    every earlier in 0..later { need_a_patch_each(@holes[earlier].spot, @holes[later].spot) }
  }

fn need_a_patch_each(a: Spot, b: Spot) -> Bool {
  steps_between(a.bearing, b.bearing) > 2 * patch_reach_around
    or (a.height - b.height).abs() > 2 * patch_reach_up
}

// This is the only way to make a pool. It gives none unless the holes are spaced well for this
// tilt.
pub fn Pool.told_by(tilt: Tilt, holes: [Hole]) -> Pool? {
  claim if result is some(pool) { pool.holes == holes and pool.telling_tilt == tilt }

  if holes.is_empty() { return none }
  if holes.any(hole => tilt.level_of(hole.spot) + bend_gap > rim) { return none }
  for later in 0..holes.size {
    for earlier in 0..later {
      (a, b) = (holes[earlier].spot, holes[later].spot)
      if (tilt.level_of(a) - tilt.level_of(b)).abs() < bend_gap { return none }
      if not need_a_patch_each(a, b) { return none }
    }
  }

  Pool { holes, telling_tilt: tilt }
}

pub proof fn no_patch_covers_two_holes(pool: Pool, patch: Spot, earlier: Int, later: Int) {
  require 0 <= earlier < later < pool.holes.size
  claim not (covers(patch, pool.holes[earlier].spot) and covers(patch, pool.holes[later].spot))
}

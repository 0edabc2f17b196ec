// When a hole's waterlines narrow it down to within a patch's reach.
import ./bends { Bend, near_enough }
import ./tilt { Tilt }
import ./wall {
  Bearing, Spot, covers, is_covered, patch_reach_around, patch_reach_up, rim, steps_around,
  steps_between,
}

// The map's cursor keeps to whole centimeters, and so do the jobs' holes.
const grid = 10

// Says whether a hole's line passes through the spot at another bearing that's `up` mm higher.
spec fn is_on_line(tilt: Tilt, hole: Bearing, other: Bearing, up: Int) -> Bool {
  (up + tilt.rise_at(other) - tilt.rise_at(hole)).abs() <= near_enough(tilt)
}

// Says whether the lines of a hole at one bearing could all pass through a spot at the other.
fn look_alike(tilts: [Tilt], hole: Bearing, other: Bearing) -> Bool {
  claim never panics
  claim result or every up in -rim..=rim {
    up % grid != 0 or any tilt in tilts { not is_on_line(tilt, hole, other, up) }
  }

  // This is how far above the hole such a spot could be.
  var least = -rim, most = rim
  for done, tilt in tilts {
    invariant every up in -rim..=rim {
      least <= up <= most or any i in 0..done { not is_on_line(tilts[i], hole, other, up) }
    }

    on_line = tilt.rise_at(hole) - tilt.rise_at(other)
    least = max(least, on_line - near_enough(tilt))
    most = min(most, on_line + near_enough(tilt))
  }

  least <= most.floor_div(grid) * grid
}

fn is_misleading(tilts: [Tilt], hole: Bearing, other: Bearing) -> Bool {
  steps_between(other, hole) > patch_reach_around and look_alike(tilts, hole, other)
}

// Says whether a line from each of these tilts is enough to patch a hole, wherever it is.
pub fn are_enough(tilts: [Tilt]) -> Bool {
  claim never panics
  claim result == every hole in 0..steps_around {
    every other in 0..steps_around { not is_misleading(tilts, hole, other) }
  }

  for hole in 0..steps_around {
    for other in 0..steps_around {
      if is_misleading(tilts, hole, other) { return false }
    }
  }

  true
}

// Says whether lines from enough tilts meet exactly at a spot that has no patch. Different holes'
// lines can do that by chance, so the spot may not be a hole.
pub fn meet_on_bare_wall(lines: [Bend], patches: [Spot]) -> Bool {
  for bearing in 0..steps_around {
    for height in patch_reach_up..=rim - patch_reach_up by grid {
      spot = Spot { bearing, height }
      if is_covered(spot, patches) { continue }
      here = lines.filter(line => line.level == line.tilt.level_of(spot))
      if are_enough(here.map(line => line.tilt)) { return true }
    }
  }

  false
}

// Given a hole's lines from enough tilts, a patch covers it from any spot that they all go through.
pub proof fn a_patch_holds_where_lines_meet(tilts: [Tilt], lines: [Bend], hole: Spot, patch: Spot) {
  require are_enough(tilts) and hole.height % 10 == 0 and patch.height % 10 == 0
  require every tilt in tilts {
    any line in lines {
      line.tilt == tilt and line.level == tilt.level_of(hole) and line.passes_through(patch)
    }
  }

  claim covers(patch, hole)

  // The two bearings look alike, so they're within reach of each other.
  spec up = patch.height - hole.height
  prove every tilt in tilts { is_on_line(tilt, hole.bearing, patch.bearing, up) }

  // With no tilts, even opposite sides would look alike. So there's a line to limit the height.
  prove not is_misleading(tilts, 0, steps_around / 2)
  lines_are_gentle(tilts[0], hole.bearing, patch.bearing)
}

proof fn lines_are_gentle(tilt: Tilt, a: Bearing, b: Bearing) {
  require steps_between(b, a) <= patch_reach_around
  claim (tilt.rise_at(a) - tilt.rise_at(b)).abs() <= 15
}

// The bends in a fill's curve. Each one says that a hole lies somewhere along one waterline.
import ./fill { Fill, Setup, bend_is_sum_of_leaks, bends_are_holes }
import ./pool { Hole }
import ./tilt { Level, Tilt }
import ./wall { Spot }

// A fill's number counts from 0, and `size` is the liters an hour that stopped leaking here. A bend
// that the player has found is called a mark, or a line where it's drawn on the wall.
pub data Bend { fill_number: Int, tilt: Tilt, level: Level, size: Int }

pub fn bends_in(fill: Fill, fill_number: Int) -> List<Bend> {
  claim every bend in result {
    bend.fill_number == fill_number
      and bend.tilt == fill.setup.tilt
      and bend.size == fill.bend_at(bend.level)
      and bend.size > 0
  }

  // No bend is left out or listed twice, and the highest comes first.
  claim every level: Level {
    if fill.bend_at(level) > 0 {
      any bend in result { bend.level == level }
    }
  }

  claim every later in 0..result.size {
    every earlier in 0..later { result[earlier].level > result[later].level }
  }

  levels = fill.readings.map(reading => reading.level).filter(level => fill.bend_at(level) > 0)
  levels.map(level => Bend { fill_number, tilt: fill.setup.tilt, level, size: fill.bend_at(level) })
}

// Players match one fill's lines with another's by these sizes.
pub proof fn sizes_are_the_leaks_that_stop(setup: Setup, holes: [Hole], fill_number: Int) {
  claim every bend in bends_in(Fill.run(setup, holes), fill_number) {
    bend.size == holes
      .filter(hole => bend.tilt.level_of(hole.spot) == bend.level)
      .sum(hole => hole.size.liters_an_hour)
  } by {
    bend_is_sum_of_leaks(setup, holes, bend.level)
  }
}

pub proof fn each_wet_hole_has_a_line(setup: Setup, holes: [Hole], fill_number: Int, hole: Hole) {
  require holes.has(hole) and setup.tilt.level_of(hole.spot) < setup.first_level()
  claim any bend in bends_in(Fill.run(setup, holes), fill_number) {
    bend.tilt.level_of(hole.spot) == bend.level and bend.passes_through(hole.spot)
  }

  bends_are_holes(setup, holes, setup.tilt.level_of(hole.spot))
}

// A waterline counts as passing through a spot if it's within this many millimeters. One brick's
// lines are so gentle that, at 5, they'd seem to meet beyond a patch's reach from their hole.
pub fn near_enough(tilt: Tilt) -> Int {
  if tilt.bricks == 1 { 4 } else { 5 }
}

// Says how many millimeters above or below the waterline a spot is.
pub fn Bend.distance_to(self, spot: Spot) -> Int { (@tilt.level_of(spot) - @level).abs() }

pub fn Bend.passes_through(self, spot: Spot) -> Bool { @distance_to(spot) <= near_enough(@tilt) }

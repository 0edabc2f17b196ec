// One fill of the pool, from pouring the water in until the leaking stops.
import ./pool { Hole, Pool }
import ./tilt { Level, Tilt, lower_is_less, ml_per_mm }
import ./wall { rim }

// This much water covers the floor at any tilt.
pub const least_depth = 80

const ms_per_ml_at_a_liter_an_hour = 3600

pub type Depth = Int where least_depth <= it <= rim

// The pool is filled to `depth` while it's flat, and then propped up.
pub data Setup { depth: Depth = rim, tilt: Tilt = Tilt {} }

// This is the state of the pool as the surface passes one level. `flow` is in liters an hour, and
// `leaked` is the milliliters that have gone through the holes so far.
pub data Reading { level: Level, flow: Int, leaked: Int, elapsed_ms: Int }

// There's a reading for each millimeter that the level passed, from the top down.
pub type Fill { pub readonly setup: Setup, pub readonly readings: List<Reading> }
  claim @readings.size > 0
  claim every i in 0..@readings.size { @readings[i].level == @setup.first_level() - i }
  // At every moment, each milliliter that was poured is in the pool, has spilled or has leaked.
  claim every reading in @readings {
    @setup.poured() == @setup.tilt.volume_at(reading.level) + @setup.spilled() + reading.leaked
  }
  claim every reading in @readings { reading.leaked >= 0 }
  // Water slops over only if it reaches the rim.
  claim @setup.spilled() == 0 or @readings[0].level == rim
  // The clock and the leaked water start at nothing, and neither ever goes back.
  claim @readings[0].elapsed_ms == 0 and @readings[0].leaked == 0
  claim every later in 0..@readings.size {
    every earlier in 0..later {
      @readings[earlier].elapsed_ms <= @readings[later].elapsed_ms
        and @readings[earlier].leaked <= @readings[later].leaked
    }
  }

// Uses the fewest whole centimeters of water that reach the rim at this tilt.
pub fn Setup.brimming(tilt: Tilt) -> Setup {
  claim result.tilt == tilt and result.first_level() == rim

  Setup { depth: (rim - tilt.lift() / 2).ceil_div(10) * 10, tilt }
}

pub fn Setup.poured(self) -> Int { @depth * ml_per_mm }

pub fn Setup.first_level(self) -> Level { min(rim, @depth + @tilt.lift() / 2) }

// Gives the milliliters that slop over the low side of the rim when the pool is propped up.
pub fn Setup.spilled(self) -> Int { max(0, @depth + @tilt.lift() / 2 - rim) * ml_per_mm }

// Gives the liters an hour that go through one hole.
pub fn leak_of(hole: Hole, tilt: Tilt, level: Level) -> Int {
  claim result >= 0
  claim (result > 0) == (hole.spot.height < level - tilt.rise_at(hole.spot.bearing))
  claim result == 0 or result == hole.size.liters_an_hour

  if tilt.level_of(hole.spot) < level { hole.size.liters_an_hour } else { 0 }
}

fn flow_at(holes: [Hole], tilt: Tilt, level: Level) -> Int {
  claim result == holes.sum(hole => leak_of(hole, tilt, level))
  claim result >= 0
  claim (result == 0) == every hole in holes { tilt.level_of(hole.spot) >= level }

  holes.sum(hole => leak_of(hole, tilt, level))
}

// A liter an hour is a milliliter every 3,600 ms.
spec fn is_timed(above: Reading, below: Reading) -> Bool {
  above.flow > 0
    and below.elapsed_ms - above.elapsed_ms == (below.leaked - above.leaked) * 3600 / above.flow
}

// Fills a pool that has these holes open, and lets it drain.
pub fn Fill.run(setup: Setup, holes: [Hole]) -> Fill {
  claim never panics
  claim terminates
  claim result.setup == setup
  claim every reading in result.readings {
    reading.flow == holes.sum(hole => leak_of(hole, setup.tilt, reading.level))
  }

  // The level falls only while a hole is under water, and it goes on falling until none is.
  claim every i in 0..result.readings.size - 1 {
    any hole in holes { setup.tilt.level_of(hole.spot) < result.readings[i].level }
  }

  claim every hole in holes { setup.tilt.level_of(hole.spot) >= result.last().level }

  // Each millimeter takes as long as its water needs to leak, so the curve is as steep as the leak.
  claim every i in 1..result.readings.size { is_timed(result.readings[i - 1], result.readings[i]) }

  level = setup.first_level()
  var now = Reading { level, flow: flow_at(holes, setup.tilt, level), leaked: 0, elapsed_ms: 0 }
  var readings: List<Reading> = [now]
  while now.flow > 0 {
    invariant readings.last() == now and now.level == level - (readings.size - 1)
    invariant every i in 0..readings.size { readings[i].level == level - i }
    invariant now.leaked == setup.tilt.volume_at(level) - setup.tilt.volume_at(now.level)
    invariant 0 <= now.elapsed_ms <= now.leaked * ms_per_ml_at_a_liter_an_hour

    now = millimeter_below(now, holes, setup.tilt)
    readings.push(now)
  }

  Fill { setup, readings }
}

fn millimeter_below(above: Reading, holes: [Hole], tilt: Tilt) -> Reading {
  proved require above.flow > 0 and above.level > 0

  level = above.level - 1
  proof lower_is_less(tilt, level, above.level)
  drained = tilt.volume_at(above.level) - tilt.volume_at(level)
  Reading {
    level,
    flow: flow_at(holes, tilt, level),
    leaked: above.leaked + drained,
    elapsed_ms: above.elapsed_ms + drained * ms_per_ml_at_a_liter_an_hour / above.flow,
  }
}

pub fn Fill.last(self) -> Reading { @readings[@readings.size - 1] }

// Gives the milliliters that went downstairs.
pub fn Fill.lost(self) -> Int { @setup.spilled() + @last().leaked }

// Gives none if the surface was never at this level.
pub fn Fill.reading_at(self, level: Int) -> Reading? { @readings.get(@setup.first_level() - level) }

// Says how many liters an hour stopped as the surface came down to this level. The curve bends
// wherever that isn't zero.
pub fn Fill.bend_at(self, level: Int) -> Int {
  above = @reading_at(level + 1) else return 0
  here = @reading_at(level) else return 0
  above.flow - here.flow
}

pub proof fn bends_are_holes(setup: Setup, holes: [Hole], level: Level) {
  require level < setup.first_level()
  claim (Fill.run(setup, holes).bend_at(level) > 0)
    == any hole in holes { setup.tilt.level_of(hole.spot) == level }
}

pub proof fn bend_is_sum_of_leaks(setup: Setup, holes: [Hole], level: Level) {
  require level < setup.first_level()
  claim Fill.run(setup, holes).bend_at(level)
    == holes
      .filter(hole => setup.tilt.level_of(hole.spot) == level)
      .sum(hole => hole.size.liters_an_hour)
}

// With the pool's own claims, this says that one allowed fill shows a separate bend for each hole.
pub proof fn telling_fill_shows_every_hole(pool: Pool, hole: Int) {
  require 0 <= hole < pool.holes.size

  spec setup = Setup.brimming(pool.telling_tilt)
  spec level = pool.telling_tilt.level_of(pool.holes[hole].spot)
  claim Fill.run(setup, pool.holes).bend_at(level) > 0
}

pub proof fn holes_drain_alike_in_any_order(setup: Setup, holes: [Hole], shuffled: [Hole]) {
  require is_permutation(shuffled, holes)
  claim Fill.run(setup, shuffled) == Fill.run(setup, holes)

  // Both stop at the same level, and have the same flow at each level on the way.
  spec a = Fill.run(setup, shuffled).readings
  spec b = Fill.run(setup, holes).readings
  prove a.size == b.size
  prove every i in 0..a.size { a[i] == b[i] }
}

import ./wall { Spot }

const ms_per_hour = 3_600_000
const high = Hole { spot: Spot { bearing: 18, height: 260 }, size: :large }
const low = Hole { spot: Spot { bearing: 54, height: 100 }, size: :small }

fn bends(fill: Fill) -> List<(Int, Int)> {
  fill.readings
    .map(reading => (Int(reading.level), fill.bend_at(reading.level)))
    .filter(((_, size)) => size != 0)
}

test "a flat pool drains to its lowest hole, and slows as it passes the other" {
  fill = Fill.run(Setup {}, [high, low])
  expect bends(fill) == [(260, 50), (100, 20)]
  expect fill.lost() == 300_000

  // That's 140 liters at 70 an hour, and then 160 liters at 20 an hour.
  expect (fill.last().elapsed_ms - 10 * ms_per_hour).abs() < 1000
}

test "bricks under a hole raise its bend, and what slops over the rim is lost too" {
  fill = Fill.run(Setup { tilt: Tilt { bricks: 2, side: 3 } }, [high, low])
  expect bends(fill) == [(360, 50), (100, 20)]
  expect fill.setup.spilled() == 50_000
  expect fill.lost() == 350_000
}

test "a hole that's level with the surface doesn't leak" {
  fill = Fill.run(Setup { depth: 100 }, [high, low])
  expect fill.readings.size == 1 and fill.lost() == 0
}

test "holes at one level make one bend, as large as both" {
  twin = Hole { spot: Spot { bearing: 0, height: 260 }, size: :medium }
  expect bends(Fill.run(Setup {}, [high, twin])) == [(260, 85)]
}

test "the water that leaked is each hole's rate times its time under water" (
  setup: Setup,
  holes: List<Hole>,
) {
  fill = Fill.run(setup, holes)
  var liters = 0.0
  for hole in holes {
    surfaced = fill.reading_at(setup.tilt.level_of(hole.spot)) else continue
    liters += F64(hole.size.liters_an_hour) * F64(surfaced.elapsed_ms) / F64(ms_per_hour)
  }

  // Each millimeter's time is rounded down to a millisecond.
  expect liters.is_near(F64(fill.last().leaked) / 1000.0, 0.006 * F64(holes.size))
}

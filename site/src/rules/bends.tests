import ./pool { HoleSize }
import ./wall { covers, steps_around }

type Few = Int where 0 <= it < 4

// With so few places to choose from, holes often share a level.
fn hole_at(quarter: Few, row: Few, size: HoleSize) -> Hole {
  Hole { spot: Spot { bearing: 18 * quarter, height: 200 + 50 * row }, size }
}

fn tags(setup: Setup, holes: [Hole]) -> List<(Int, Int)> {
  bends_in(Fill.run(setup, holes), 0).map(bend => (Int(bend.level), bend.size))
}

test "a tilt can part holes that shared a bend, join others, and lift one out of the water" {
  holes = [hole_at(1, 0, :small), hole_at(3, 0, :medium), hole_at(0, 1, :large)]
  expect tags(Setup {}, holes) == [(250, 50), (200, 55)]
  expect tags(Setup { tilt: Tilt { bricks: 2, side: 3 } }, holes) == [(300, 70), (200, 35)]
  expect tags(Setup { tilt: Tilt { bricks: 3, side: 12 } }, holes) == [(275, 55)]
}

test "the bends together explain all of the first leak" (
  setup: Setup,
  places: List<(Few, Few, HoleSize)>,
) {
  fill = Fill.run(setup, places.map(((quarter, row, size)) => hole_at(quarter, row, size)))
  expect bends_in(fill, 0).sum(bend => bend.size) == fill.readings[0].flow
}

test "with one brick, a patch holds wherever the map counts three lines" {
  hole = Hole { spot: Spot { bearing: each(0..steps_around), height: 240 }, size: :small }
  tilts = [Tilt {}, Tilt { bricks: 1, side: 12 }, Tilt { bricks: 1, side: 3 }]
  lines = tilts.flat_map(tilt => bends_in(Fill.run(Setup { tilt }, [hole]), 0))
  for bearing in 0..steps_around {
    spot = Spot { bearing, height: 240 }
    if lines.count(line => line.passes_through(spot)) == 3 { expect covers(spot, hole.spot) }
  }
}

test "a line passes through a spot that's within 5 mm of it, or 4 mm with one brick" {
  deep_end = Spot { bearing: 54, height: 200 }
  for bricks, reach in [5, 4, 5, 5] {
    for level in 190..=210 {
      line = Bend { fill_number: 0, tilt: Tilt { bricks, side: 3 }, level, size: 20 }
      expect line.passes_through(deep_end) == (200 - reach <= level <= 200 + reach)
    }
  }
}

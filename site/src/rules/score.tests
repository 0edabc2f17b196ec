import ./fill { Setup }
import ./jobs { Job, Seed, seed_count }
import ./pool { Hole }
import ./tilt { Hour, Tilt }
import ./wall { Spot }

fn sealed_after(pool: Pool, setups: [Setup]) -> Game {
  var game = Game(pool)
  for setup in setups { game.run_fill(setup) }
  for hole in pool.holes { _ = game.stick_patch(hole.spot) }
  game.run_fill(Setup {})
  game
}

test "three thrifty fills show each hole's bend three times, and earn three stars" (
  job: Job,
  seed: Seed,
) {
  pool = job.pool(seed)
  depth = (pool.holes.map(hole => Int(hole.spot.height)).max() else 0) + 30
  tilted = [12, 3].map(side => Setup { depth, tilt: Tilt { bricks: 1, side } })
  game = sealed_after(pool, [Setup {}, tilted[0], tilted[1]])
  expect stars(game) == 3
  for fill in game.fills[..3] {
    expect pool.holes.all(hole => fill.bend_at(fill.setup.tilt.level_of(hole.spot)) > 0)
  }
}

test "the water target allows for a flat fill and a quarter turn with the page's own bricks" (
  job: Job,
  seed: Seed,
  side: Hour,
) {
  pool = job.pool(seed)
  first = Tilt { bricks: bricks_allowed(pool), side }
  second = Tilt { ..first, side: (side + 2) % 12 + 1 }

  // This is the least depth that wets the highest hole, even if that's right over the bricks.
  highest = pool.holes.map(hole => Int(hole.spot.height)).max() else panic("a pool has a hole")
  depth = (highest + first.lift() / 2 + 1).ceil_div(10) * 10
  setups = [Setup {}, Setup { depth, tilt: first }, Setup { depth, tilt: second }]
  expect first.bricks > 0 and is_within_water(sealed_after(pool, setups))
}

test "a star goes for each target that's missed, but not for one that's just met" {
  hole = Hole { spot: Spot { bearing: 0, height: 240 }, size: :small }
  pool = Pool.told_by(Tilt {}, [hole]) else panic("one hole needs no spacing")
  expect liters_target(pool) == 400 and fills_target(pool) == 4
  expect stars(sealed_after(pool, [Setup {}, Setup {}, Setup { depth: 320 }])) == 3
  expect stars(sealed_after(pool, [Setup {}, Setup {}, Setup { depth: 321 }])) == 2
  expect stars(sealed_after(pool, List.filled(4, Setup { depth: 100 }))) == 2
  expect stars(sealed_after(pool, List.filled(4, Setup {}))) == 1
}

// Boils down all of a job's targets to one number, which a change to any of them would alter.
fn fingerprint(job: Job) -> Int {
  var print = 0
  for seed in 0..seed_count {
    pool = job.pool(seed)
    for target in [liters_target(pool), fills_target(pool)] {
      print = (print * 10_007 + target) % 1_000_000_007
    }
  }

  print
}

test "every link has the targets that it always had" {
  set_time_limit(120s)
  expect Job.all.map(fingerprint) == [726823545, 477816105, 810120535, 498507528, 414957510]
}

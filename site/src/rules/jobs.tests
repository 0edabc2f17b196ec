test "a pool has the holes that its job describes" (job: Job, seed: Seed) {
  holes = job.pool(seed).holes
  heights = Set.of(holes.map(hole => hole.spot.height))
  sizes = Set.of(holes.map(hole => hole.size))
  expect holes.size == job.number()

  // `a_patch_holds_where_lines_meet` relies on this.
  expect holes.all(hole => hole.spot.height % 10 == 0)
  expect heights.size == holes.size - (if job is :darts | :cactus { 1 } else { 0 })
  expect sizes.size == if job == :cat { 1 } else { min(holes.size, 3) }
}

test "a seed decides the pool" {
  expect Job.cactus.pool(7) == Job.cactus.pool(7)
  expect Job.cactus.pool(7) != Job.cactus.pool(8)
}

// Links have been sent to friends, and games saved, that name these pools. So if either of the next
// two tests fails, mend the generator and leave the test alone. New pools need a new job.

fn holes_of(name: Str, seed: Seed) -> List<(Int, Int, Int)> {
  job = Job.from_name(name) else panic("links name this job")
  job.pool(seed).holes
    .map(hole => (Int(hole.spot.bearing), Int(hole.spot.height), hole.size.liters_an_hour))
}

test holes_of {
  "thumbtack", 0  => [(52, 220, 50)]
  "skewers", 0    => [(31, 160, 35), (60, 300, 50)]
  "darts", 0      => [(35, 240, 50), (53, 240, 20), (45, 260, 35)]
  "cat", 0        => [(12, 60, 20), (66, 240, 20), (3, 200, 20), (44, 180, 20)]
  "cactus", 99999 => [(62, 260, 20), (43, 260, 35), (12, 200, 50), (49, 180, 20), (16, 80, 35)]
}

// Boils down all of a job's pools to one number, which a change to any of them would alter.
fn fingerprint(job: Job) -> Int {
  var print = 0
  for seed in 0..seed_count {
    pool = job.pool(seed)
    var numbers: List<Int> = [pool.telling_tilt.bricks, pool.telling_tilt.side]
    for hole in pool.holes {
      numbers += [Int(hole.spot.bearing), hole.spot.height, hole.size.liters_an_hour]
    }

    for number in numbers { print = (print * 1009 + number) % 1_000_000_007 }
  }

  print
}

test "every link gives the pool that it always has" {
  set_time_limit(120s)
  expect Job.all.map(fingerprint) == [83346647, 577943687, 793574180, 335074676, 506464034]
}

test "a pool has the holes that its job describes" (job: Job, seed: Seed) {
  holes = job.pool(seed).holes
  heights = Set.of(holes.map(hole => hole.spot.height))
  sizes = Set.of(holes.map(hole => hole.size))
  expect holes.size == job.number()
  expect heights.size == holes.size - (if job is :darts | :cactus { 1 } else { 0 })
  expect sizes.size == if job == :cat { 1 } else { min(holes.size, 3) }
}

test "a seed decides the pool" {
  expect Job.cactus.pool(7) == Job.cactus.pool(7)
  expect Job.cactus.pool(7) != Job.cactus.pool(8)
}

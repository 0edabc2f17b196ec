// The five jobs, and how a seed turns one of them into a pool.
import random { Rng }
import ./pool { Hole, HoleSize, Pool }
import ./tilt { Tilt }
import ./wall { Spot, steps_around }

// Twins are two holes at the same height, which make one bend while the pool is flat.
pub table Job | title: Str      | holes: Size | has_twins: Bool | has_one_size: Bool {
  thumbtack   | "The thumbtack" | 1           | false           | false
  skewers     | "The skewers"   | 2           | false           | false
  darts       | "The darts"     | 3           | true            | false
  cat         | "The cat"       | 4           | false           | true
  cactus      | "The cactus"    | 5           | true            | false
}

pub type Seed = Int where 0 <= it < seed_count

pub const seed_count = 100_000

const hole_heights = [60, 80, 100, 120, 140, 160, 180, 200, 220, 240, 260, 280, 300, 320]

pub fn Job.number(self) -> Int { Int(self) + 1 }

pub fn Job.next(self) -> Job? { Job.all.get(Int(self) + 1) }

// Scatters holes at random until some tilt tells them apart. A link has to go on giving the same
// pool, so this uses only the draws that `stet doc random` promises to keep from release to
// release.
pub fn Job.pool(self, seed: Seed) -> Pool {
  var rng = random.stream(seed, Int(self))
  loop {
    holes = @scatter_holes(edit rng)
    tilt = Tilt { bricks: 2 + rng.below(2), side: 1 + rng.below(12) }
    if Pool.told_by(tilt, holes) is some(pool) { return pool }
  }
}

fn Job.scatter_holes(self, edit rng: Rng) -> List<Hole> {
  var heights = rng.sample(hole_heights, @holes)
  if @has_twins { heights[1] = heights[0] }
  sizes = rng.sample(HoleSize.all, if @has_one_size { 1 } else { HoleSize.all.size })

  var holes = List<Hole>()
  for i, height in heights {
    spot = Spot { bearing: rng.below(steps_around), height }
    holes.push(Hole { spot, size: sizes[i % sizes.size] })
  }

  holes
}

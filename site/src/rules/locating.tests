import ./bends { bends_in }
import ./fill { Fill, Setup }
import ./jobs { Job, Seed }
import ./tilt { Hour }

type FewTilts = List<Tilt> where it.size <= 5

const flat = Tilt {}

fn propped(bricks: Int, hour: Int) -> Tilt { Tilt { bricks, side: (hour - 1) % 12 + 1 } }

// Finds every spot where the map's cursor would pick out all of these lines.
fn meetings(lines: [Bend]) -> List<Spot> {
  var found = List<Spot>()
  for bearing in 0..72 {
    for height in 20..=380 by 10 {
      spot = Spot { bearing, height }
      if lines.all(line => line.passes_through(spot)) { found.push(spot) }
    }
  }

  found
}

test "a flat fill and two that are a quarter turn apart are enough, at any side and any steepness" {
  side = each(1..=12)
  expect are_enough([flat, propped(each(1..=3), side), propped(each(1..=3), side + 3)])
}

test "tilts that leave a hole's mirror image in doubt aren't enough" {
  expect not are_enough([]) and not are_enough([flat])
  expect not are_enough([flat, propped(3, 3), propped(3, 9), propped(1, 3)])
  expect not are_enough([propped(1, 12), propped(2, 2), propped(2, 10)])
}

test "tilts are enough just when a search of the whole map finds no misleading spot" (
  tilts: FewTilts,
) {
  var is_safe = true
  for bearing in 0..72 {
    hole = Spot { bearing, height: 200 }
    lines = tilts.map(tilt => Bend { fill_number: 0, tilt, level: tilt.level_of(hole), size: 20 })
    is_safe = is_safe and meetings(lines).all(spot => covers(spot, hole))
  }

  expect are_enough(tilts) == is_safe
}

test "three fills give each of a job's holes three lines, which meet only within a patch's reach" (
  job: Job,
  seed: Seed,
  side: Hour,
) {
  holes = job.pool(seed).holes
  tilts = [flat, propped(1, side), propped(1, side + 3)]
  lines = tilts.flat_map(tilt => bends_in(Fill.run(Setup { tilt }, holes), 0))
  for hole in holes {
    own = lines.filter(line => line.level == line.tilt.level_of(hole.spot))
    spots = meetings(own)
    expect own.size == 3 and spots.has(hole.spot) and spots.all(spot => covers(spot, hole.spot))
  }
}

// After three fills, lines of different holes may still meet by chance. More tilts weed those out.
test "someone who can't tell whose line is whose finds just the holes, in seven fills" (
  job: Job,
  seed: Seed,
) {
  holes = job.pool(seed).holes
  var suspects = meetings([])
  for tilt in [flat] + List.filled_by(6, i => propped(1, i + 1)) {
    lines = bends_in(Fill.run(Setup { tilt }, holes), 0)
    suspects.retain(spot => lines.any(line => line.level == tilt.level_of(spot)))
  }

  expect holes.all(hole => suspects.has(hole.spot))
  expect suspects.all(spot => holes.any(hole => covers(spot, hole.spot)))
}

test "someone who keeps making quarter turns, as advised, soon has enough" {
  side = each(1..=12)
  expect are_enough([0, 3, 6, 9].map(turn => propped(each(1..=3), side + turn)))
}

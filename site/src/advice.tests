import ./rules/fill { Depth, Setup }
import ./rules/jobs { Seed }
import ./rules/sample_games { all_lines }
import ./rules/tilt { Hour, Tilt }
import ./rules/wall { covers }

const tools = [Tool.patch, :chalk(:small), :chalk(:medium), :chalk(:large)]

type Prop = Int where 1 <= it <= 3
type Few = Int where 0 <= it <= 4

// After a flat, full fill, this player makes quarter turns, and then patches the lowest holes.
data Play { job: Job, seed: Seed, side: Hour, turns: [(Prop, Depth); 3], patches: Few }

fn Play.game(self) -> Game {
  var game = Game(@job.pool(@seed))
  game.run_fill(Setup {})
  for turn, (bricks, depth) in @turns {
    game.run_fill(Setup { depth, tilt: Tilt { bricks, side: (@side + 3 * turn) % 12 + 1 } })
  }

  holes = game.pool.holes.sorted_by(hole => hole.spot.height)
  for hole in holes[..@patches % holes.size] { _ = game.stick_patch(hole.spot) }
  game
}

// Finds the bare spots where the map's cursor picks out lines from enough tilts.
fn promising_spots(game: Game, lines: [Bend]) -> List<Spot> {
  var found = List<Spot>()
  for bearing in 0..72 {
    for height in 20..=380 by 10 {
      spot = Spot { bearing, height }
      tilts = lines.filter(line => line.passes_through(spot)).map(line => line.tilt)
      if game.patch_at(spot) is none and locating.are_enough(tilts) { found.push(spot) }
    }
  }

  found
}

test "a patch is advised only if the map shows a place for it, and always if a hole is pinned down" (
  play: Play,
) {
  game = play.game()
  lines = all_lines(game)
  advised = stage(game, lines, false)
  if game.fills.last()?.last().leaked == 0 {
    expect advised == :dry
  } else if advised == :enough_tilts {
    expect not promising_spots(game, lines).is_empty()
  } else {
    for hole in game.pool.holes.filter(hole => not game.is_patched(hole)) {
      own = lines.filter(line => line.level == line.tilt.level_of(hole.spot))
      expect not locating.are_enough(own.map(line => line.tilt))
    }
  }
}

test "advice to patch comes with a warning, unless a patch holds wherever enough lines meet" (
  play: Play,
) {
  game = play.game()
  lines = all_lines(game)
  if stage(game, lines, false) != :enough_tilts { return }
  is_safe =
    promising_spots(game, lines).all(spot => game.pool.holes.any(hole => covers(spot, hole.spot)))
  expect is_safe or tools.all(tool => words(:enough_tilts, play.job, tool).contains("by chance"))
}

test "advice that warns of chance meetings points to the chalk" {
  tool = tools[each(0..tools.size)]
  advice = Stage.all.flat_map(now => Job.all.map(job => "{words(now, job, tool)}"))
  warnings = advice.filter(text => text.contains("by chance"))
  expect warnings.size == 5 and warnings.all(text => text.contains("chalk"))
}

// Any mention of a patch counts as advice to handle one, unless it's known to be harmless.
fn handles_a_patch(advice: Str) -> Bool {
  advice.lower_ascii().replace("if every patch is on", "").contains("patch")
}

test "with a chalk, just the advice that handles a patch changes, and says to choose Patch first" {
  for now in Stage.all {
    for job in Job.all {
      plain = words(now, job, :patch)
      expect not plain.contains("“Patch”")
      for tool in tools[1..] {
        chalked = words(now, job, tool)
        if handles_a_patch(plain) {
          expect chalked.lower_ascii().contains("choose “patch” first")
        } else {
          expect chalked == plain
        }
      }
    }
  }
}

test "the words that the page keeps room for include the advice for every stage and tool" {
  job = Job.all[each(0..Job.all.size)]
  for now in Stage.all {
    for tool in tools { expect all_words(job).has("{words(now, job, tool)}") }
  }
}

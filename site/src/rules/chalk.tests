import random
import ./account { Account }
import ./jobs { Job, Seed }
import ./pool { Pool }
import ./replay { Replay }
import ./sample_games { all_lines, game_after, spot_at, three_fills }
import ./tilt { Level, Tilt }
import ./wall { covers, spot_near }

fn guess_of(size: HoleSize, hour: Int, minutes: Int, centimeters: Int) -> Hole {
  Hole { spot: spot_at(hour, minutes, centimeters), size }
}

fn flat_line(level: Level, size: Int) -> Bend {
  Bend { fill_number: 0, tilt: Tilt {}, level, size }
}

fn flat_evidence(lines: [Bend]) -> Evidence {
  Evidence { run: Run { setup: Setup {}, patches: [] }, lines, has_unmarked_bend: false }
}

test "a line suits a size just if its tag is that size, alone or plus any 20s, 35s and 50s" {
  var sums = Set<Int>()
  for small in 0..=15 {
    for medium in 0..=8 {
      for large in 0..=6 { _ = sums.add(20 * small + 35 * medium + 50 * large) }
    }
  }

  for tag in 0..=300 {
    for size in HoleSize.all {
      expect suits(flat_line(200, tag), size) == sums.has(tag - size.liters_an_hour)
    }
  }
}

fn level_chosen(lines: [(Int, Int)]) -> Int? {
  evidence = flat_evidence(lines.map(((level, tag)) => flat_line(level, tag)))
  evidence.line_of(guess_of(:medium, 3, 0, 20)).map(line => Int(line.level))
}

test "a guess belongs to the nearest line in reach that suits it, or the higher on a tie" {
  expect level_chosen([(204, 35), (197, 85)]) == 197
  expect level_chosen([(205, 35), (200, 50)]) == 205
  expect level_chosen([(203, 35), (197, 35)]) == 203 and level_chosen([(197, 35), (203, 35)]) == 203
  expect level_chosen([(206, 35), (194, 35)]) is none and level_chosen([]) is none
}

test "a guess counts only if it's below the surface, and out of a patch's reach" {
  patches = [spot_near(18, 100)]
  evidence = Evidence { ..flat_evidence([]), run: Run { setup: Setup { depth: 200 }, patches } }
  expect [20, 19, 13, 12].map(height => evidence.counts(guess_of(:small, 3, 20, height)))
    == [false, true, true, false]
}

test "a line with no guess isn't explained, and nor is one with too many" {
  game = game_after(:cat, 59, three_fills)
  lines = all_lines(game)
  guesses = [(10, 40, 18), (9, 10, 20), (11, 10, 10), (1, 40, 8)].map(
    ((hour, minutes, height)) => guess_of(:large, hour, minutes, height)
  )
  explained = explained_lines(gather(game, lines, false), guesses)
  left = lines.filter(line => not explained.has(line))
  expect left.map(line => (line.fill_number + 1, Int(line.level))) == [(2, 265), (2, 200)]
}

test "a guess is ruled out by the first fill that's played back and fully marked, and has no line for it" {
  game = game_after(:skewers, 2, three_fills)
  (lines, stray) = (all_lines(game), guess_of(:small, 3, 0, 5))
  expect [0, 1, 3, 5].map(unmarked => ruled_out_by(gather(game, lines[unmarked..], false), stray))
    == [0, 1, 2, none]
  expect ruled_out_by(gather(game, lines[3..], true), stray) is none
}

// Runs four fills, each with its own patches, which are on the holes or just miss them.
fn play(job: Job, seed: Seed) -> Game {
  var game = Game(job.pool(seed)), rng = random.new(seed)
  for _ in 0..4 {
    while not game.patches.is_empty() { game.peel_patch(0) }
    for hole in job.pool(seed).holes {
      if rng.below(4) > 0 { continue }
      _ = game.stick_patch(spot_near(hole.spot.bearing + rng.below(4), hole.spot.height))
    }

    tilt = Tilt { bricks: rng.below(4), side: 1 + rng.below(12) }
    game.run_fill(Setup { depth: 390 - 10 * rng.below(24), tilt })
  }

  game
}

// This slow model follows the rules' words, and shares nothing with chalk.stet.
fn model_adds_up(rest: Int) -> Bool {
  rest == 0 or (rest > 0 and [20, 35, 50].any(size => model_adds_up(rest - size)))
}

type Standing = excused | lineless | belongs(Bend)

fn model_standing(game: Game, marks: [Bend], fill_number: Int, guess: Hole) -> Standing {
  run = game.runs[fill_number]
  level = guess.spot.height + run.setup.tilt.rise_at(guess.spot.bearing)
  if level >= game.fills[fill_number].readings[0].level { return :excused }
  if run.patches.any(patch => covers(patch, guess.spot)) { return :excused }
  for away in 0..=(if run.setup.tilt.bricks == 1 { 4 } else { 5 }) {
    for tried in [level + away, level - away] {
      line = marks.first_where(mark => mark.fill_number == fill_number and mark.level == tried)
        else continue
      if model_adds_up(line.size - guess.size.liters_an_hour) { return :belongs(line) }
    }
  }

  :lineless
}

test "guesses near the holes are judged as a slow model judges them" (job: Job, seed: Seed) {
  game = play(job, seed)
  var rng = random.stream(seed, 9), marks = List<Bend>(), guesses = List<Hole>()
  played = 3 + rng.below(2)
  for line in all_lines(game) {
    if line.fill_number < played and rng.below(8) > 0 {
      marks.insert(rng.below(marks.size + 1), line)
    }
  }

  for _ in 0..job.holes {
    hole = game.pool.holes[rng.below(job.holes)]
    spot = spot_near(hole.spot.bearing + rng.below(5) - 2, hole.spot.height + rng.below(5) / 4 * 10)
    guesses.push(Hole { spot, size: HoleSize.all.get(rng.below(9)) else hole.size })
  }

  seen = gather(game, marks, played == 3)
  for line in all_lines(game) {
    own = guesses.filter(
      guess => model_standing(game, marks, line.fill_number, guess) == :belongs(line)
    )
    is_explained = own.sum(guess => guess.size.liters_an_hour) == line.size
    expect explained_lines(seen, guesses).count(other => other == line)
      == if is_explained { 1 } else { 0 }
  }

  for guess in guesses {
    expect ruled_out_by(seen, guess)
      == List
        .filled_by(played, fill_number => fill_number)
        .first_where(
          fill_number => all_lines(game)
              .all(line => line.fill_number != fill_number or marks.has(line))
            and model_standing(game, marks, fill_number, guess) == :lineless
        )
  }
}

test "the holes themselves, chalked in any order, agree with everything" (
  job: Job,
  seed: Seed,
  next: Setup,
) {
  var game = play(job, seed), rng = random.new(seed)
  for hole in rng.sample(game.pool.holes, job.holes) { _ = game.chalk_guess(hole) }
  seen = gather(game, all_lines(game), false)
  expect explained_lines(seen, game.guesses) == all_lines(game)
  expect game.guesses.all(guess => ruled_out_by(seen, guess) is none)
  for fill_number, fill in game.fills { expect curve(seen, game.guesses, fill_number) == fill }

  foretold = forecast(game, next)
  game.run_fill(next)
  water = Account(Replay { fill: game.fills[4] })
  expect foretold == water.spilled + water.leaked
}

test "a hole's mirror image explains every line, and gets the answers that it would if it were real" {
  (hole, image) = (guess_of(:large, 1, 40, 20), guess_of(:large, 4, 20, 20))
  answers = [hole, image].map(real => {
    var game = Game(Pool.told_by(Tilt {}, [real]) else panic("one hole needs no spacing"))
    _ = game.chalk_guess(image)

    // The third fill tells the two apart, but it's still being played back.
    for setup in three_fills { game.run_fill(setup) }
    seen = gather(game, all_lines(game)[..2], true)
    curves = [0, 1, 2].map(fill_number => curve(seen, [image], fill_number))
    (
      explained_lines(seen, [image]),
      ruled_out_by(seen, image),
      curves,
      forecast(game, three_fills[2]),
    )
  })

  expect answers[0] == answers[1] and answers[0].0.size == 2
}

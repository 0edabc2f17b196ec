import ../playing { all_lines, game_after, three_fills }
import ./fill { Setup }
import ./tilt { Level, Tilt }
import ./wall { spot_near }

fn guess_of(size: HoleSize, hour: Int, minutes: Int, centimeters: Int) -> Hole {
  Hole { spot: spot_near(6 * hour + minutes / 10, 10 * centimeters), size }
}

fn flat_line(level: Level, size: Int) -> Bend { Bend { fill: 0, tilt: Tilt {}, level, size } }

fn flat_fill(lines: [Bend]) -> Evidence {
  Evidence { run: Run { setup: Setup {}, patches: [] }, lines, has_unmarked_bend: false }
}

test "a line suits a size just if its tag is that size, alone or plus any 20s, 35s and 50s" {
  var sums = Set<Int>()
  for small in 0..=15 {
    for medium in 0..=8 {
      for large in 0..=6 { _ = sums.add(20 * small + 35 * medium + 50 * large) }
    }
  }

  for tag in 0..=300 {
    for size in HoleSize.all {
      expect suits(flat_line(200, tag), size) == sums.has(tag - size.liters_an_hour)
    }
  }
}

fn level_chosen(lines: [(Int, Int)]) -> Int? {
  fill = flat_fill(lines.map(((level, tag)) => flat_line(level, tag)))
  fill.line_of(guess_of(:medium, 3, 0, 20)).map(line => Int(line.level))
}

test "a guess belongs to the nearest line in reach that suits it, or the higher on a tie" {
  expect level_chosen([(204, 35), (197, 85)]) == 197
  expect level_chosen([(205, 35), (200, 50)]) == 205
  expect level_chosen([(203, 35), (197, 35)]) == 203 and level_chosen([(197, 35), (203, 35)]) == 203
  expect level_chosen([(206, 35), (194, 35)]) is none and level_chosen([]) is none
}

test "a guess counts only if it's below the surface, and out of a patch's reach" {
  patches = [spot_near(18, 100)]
  fill = Evidence { ..flat_fill([]), run: Run { setup: Setup { depth: 200 }, patches } }
  expect [20, 19, 13, 12].map(height => fill.counts(guess_of(:small, 3, 20, height)))
    == [false, true, true, false]
}

test "a line with no guess isn't explained, and nor is one with too many" {
  game = game_after(:cat, 59, three_fills)
  lines = all_lines(game)
  guesses = [(10, 40, 18), (9, 10, 20), (11, 10, 10), (1, 40, 8)].map(
    ((hour, minutes, height)) => guess_of(:large, hour, minutes, height)
  )
  explained = explained_lines(gather(game, lines, false), guesses)
  left = lines.filter(line => not explained.has(line))
  expect left.map(line => (line.fill + 1, Int(line.level))) == [(2, 265), (2, 200)]
}

test "a guess is ruled out by the first fill that's played back and fully marked, and has no line for it" {
  game = game_after(:skewers, 2, three_fills)
  (lines, stray) = (all_lines(game), guess_of(:small, 3, 0, 5))
  expect [0, 1, 3, 5].map(unmarked => ruled_out_by(gather(game, lines[unmarked..], false), stray))
    == [0, 1, 2, none]
  expect ruled_out_by(gather(game, lines[3..], true), stray) is none
}

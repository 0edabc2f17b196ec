import random
import ./chalk { gather }
import ./fill { Setup }
import ./jobs { Job, Seed }
import ./pool { HoleSize, Pool }
import ./sample_games { all_lines, game_after, spot_at, three_fills }
import ./tilt { Tilt }
import ./wall { spot_near }

fn chalked(job: Job, seed: Seed, spots: [Spot]) -> Game {
  var game = Game(job.pool(seed))
  for spot in spots { _ = game.chalk_guess(Hole { spot, size: :medium }) }
  game
}

const upper = spot_at(1, 40, 20)
const lower = spot_at(7, 40, 10)

test "guesses are patched in the order that they were chalked, wherever they've been dragged" {
  (left, middle, right) = (spot_at(11, 50, 20), spot_at(12, 10, 22), spot_at(12, 30, 24))
  far = spot_at(6, 0, 22)
  var last = chalked(:cactus, 4242, [left, right, far])
  last.move_guess(2, middle)
  expect spots_to_patch(last, []) == [left, right]

  var first = chalked(:cactus, 4242, [far, left, right])
  first.move_guess(0, middle)
  expect spots_to_patch(first, []) == [middle]

  // The middle one gets no patch here, so it doesn't stand in for the one beyond it.
  expect spots_to_patch(chalked(:cactus, 4242, [left, middle, right]), []) == [left, right]
}

test "when patches run short, the earlier guesses get them, and one that's ruled out uses none" {
  var game = chalked(:skewers, 2, [upper, lower])
  game.run_fill(Setup {})
  stray = spot_at(5, 0, 30)
  _ = game.stick_patch(stray)
  expect spots_to_patch(game, gather(game, all_lines(game), false)) == [lower]

  seen = gather(game, [], false)
  expect patch_guesses(edit game, seen) == 1
  expect patch_guesses(edit game, seen) == 0
  expect game.patches == [stray, upper]
}

test "no guess is patched once the game is over" {
  var game = chalked(:skewers, 2, [upper])
  game.give_up()
  expect patch_guesses(edit game, []) == 0
  expect game.patches.is_empty()
}

test "a hole's mirror image is patched as if it were real, until a fill has shown that it isn't" {
  image = spot_at(4, 20, 20)
  real = each(upper, spot_at(4, 20, 20))
  pool = Pool.told_by(Tilt {}, [Hole { spot: real, size: :large }])
  var game = Game(pool else panic("one hole needs no spacing"))
  _ = game.chalk_guess(Hole { spot: image, size: :large })
  for setup in three_fills { game.run_fill(setup) }
  expect spots_to_patch(game, gather(game, all_lines(game)[..2], false)) == [image]
  expect spots_to_patch(game, gather(game, all_lines(game), false)).has(image) == (real == image)
}

test "one press leaves the game as patching each guess by hand would" (job: Job, seed: Seed) {
  var rng = random.new(seed)
  var game = game_after(job, seed, three_fills[..rng.below(3)])

  // The pieces crowd around two holes, so that they often cover each other.
  for _ in 0..job.holes {
    hole = game.pool.holes[rng.below(min(2, job.holes))]
    spot = spot_near(hole.spot.bearing + rng.below(7) - 3, hole.spot.height + rng.below(4) / 3 * 30)
    _ = game.chalk_guess(Hole { spot, size: HoleSize.all.get(rng.below(9)) else hole.size })
    if rng.below(2) == 0 {
      _ = game.stick_patch(spot_near(spot.bearing + rng.below(20), spot.height))
    }
  }

  seen = gather(game, all_lines(game), false)
  var by_hand = copy game, stuck = 0
  for guess in game.guesses {
    if ruled_out_by(seen, guess) is not none or by_hand.patch_at(guess.spot) is not none {
      continue
    }

    if by_hand.stick_patch(guess.spot) is not none { stuck += 1 }
  }

  expect patch_guesses(edit game, seen) == stuck
  expect game == by_hand
}

import ./tilt { Tilt }

const high = Spot { bearing: 18, height: 300 }
const low = Spot { bearing: 54, height: 100 }

fn new_game() -> Game {
  holes = [Hole { spot: high, size: :large }, Hole { spot: low, size: :small }]
  Game(Pool.told_by(Tilt {}, holes) else panic("the holes are far apart"))
}

test "a patched hole stops leaking, and every fill adds to the water lost" {
  var game = new_game()
  game.run_fill(Setup {})
  _ = game.stick_patch(low)
  game.run_fill(Setup {})
  expect game.lost() == 300_000 + 100_000 and game.outcome == :searching
  _ = game.stick_patch(high)
  game.run_fill(Setup {})
  expect game.lost() == 400_000 and game.outcome == :sealed
}

test "a fill that leaves an open hole dry doesn't seal the pool" {
  var game = new_game()
  _ = game.stick_patch(low)
  game.run_fill(Setup { depth: 300 })
  game.run_fill(Setup { tilt: Tilt { bricks: 3, side: 3 } })
  expect game.fills.all(fill => fill.last().leaked == 0) and game.outcome == :searching
}

test "there's no third patch for two holes, until one is peeled off" {
  var game = new_game()
  expect game.stick_patch(low) == 0
  expect game.stick_patch(low) == 1
  expect game.stick_patch(high) is none
  game.peel_patch(0)
  expect game.stick_patch(high) == 1
  expect game.patches == [low, high]
}

test "nothing changes once the game is over" {
  var game = new_game()
  _ = game.stick_patch(low)
  _ = game.chalk_guess(Hole { spot: low, size: :small })
  game.give_up()
  before = copy game
  game.move_patch(0, high)
  game.peel_patch(0)
  game.move_guess(0, high)
  game.rub_out_guess(0)
  game.run_fill(Setup {})
  expect game.chalk_guess(Hole { spot: high, size: :small }) is none
  expect game.stick_patch(high) is none
  expect game == before
}

test "there's no third guess for two holes, and guesses stop no leak" {
  var game = new_game()
  expect game.chalk_guess(Hole { spot: low, size: :large }) == 0 and game.is_under_way()
  expect game.chalk_guess(Hole { spot: low, size: :medium }) == 1
  expect game.chalk_guess(Hole { spot: low, size: :small }) is none
  game.rub_out_guess(1)
  expect game.chalk_guess(Hole { spot: low, size: :small }) == 1
  game.move_guess(0, high)
  game.run_fill(Setup {})
  expect game.guesses == game.pool.holes and game.spare_patches == 2 and game.lost() == 300_000
}

test "of two guesses within reach, the nearer is picked up, or on a tie the one on top" {
  var game = new_game()
  for bearing in [71, 1] {
    _ = game.chalk_guess(Hole { spot: Spot { bearing, height: 200 }, size: :small })
  }

  found = [68, 69, 71, 0, 1, 3, 4].map(bearing => game.guess_at(Spot { bearing, height: 220 }))
  expect found == [none, 0, 0, 1, 1, 1, none]
  expect game.guess_at(Spot { bearing: 1, height: 230 }) is none
}

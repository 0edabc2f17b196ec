import ./tilt { Tilt }

const high = Spot { bearing: 18, height: 300 }
const low = Spot { bearing: 54, height: 100 }

fn new_game() -> Game {
  holes = [Hole { spot: high, size: :large }, Hole { spot: low, size: :small }]
  Game(Pool.told_by(Tilt {}, holes) else panic("the holes are far apart"))
}

test "a patched hole stops leaking, and every fill adds to the water lost" {
  var game = new_game()
  game.run_fill(Setup {})
  _ = game.stick_patch(low)
  game.run_fill(Setup {})
  expect game.lost() == 300_000 + 100_000 and game.outcome == :searching
  _ = game.stick_patch(high)
  game.run_fill(Setup {})
  expect game.lost() == 400_000 and game.outcome == :sealed
}

test "a fill that leaves an open hole dry doesn't seal the pool" {
  var game = new_game()
  _ = game.stick_patch(low)
  game.run_fill(Setup { depth: 300 })
  game.run_fill(Setup { tilt: Tilt { bricks: 3, side: 3 } })
  expect game.fills.all(fill => fill.last().leaked == 0) and game.outcome == :searching
}

test "there's no third patch for two holes, until one is peeled off" {
  var game = new_game()
  expect game.stick_patch(low) == 0
  expect game.stick_patch(low) == 1
  expect game.stick_patch(high) is none
  game.peel_patch(0)
  expect game.stick_patch(high) == 1
  expect game.patches == [low, high]
}

test "nothing changes once the game is over" {
  var game = new_game()
  _ = game.stick_patch(low)
  game.give_up()
  before = copy game
  game.move_patch(0, high)
  game.peel_patch(0)
  game.run_fill(Setup {})
  expect game.stick_patch(high) is none
  expect game == before
}

import ./fill { Setup }
import ./pool { Hole, Pool }
import ./tilt { Tilt }
import ./wall { Spot }

test "partway through a fill, the account and the total are as far as the clock has got" {
  hole = Hole { spot: Spot { bearing: 54, height: 200 }, size: :large }
  var game = Game(Pool.told_by(Tilt {}, [hole]) else panic("one hole needs no spacing"))
  expect lost_so_far(game, 0.5) == 0
  game.run_fill(Setup { depth: 210 })
  game.run_fill(Setup { tilt: Tilt { bricks: 2, side: 3 } })

  // It leaks for 4 hours, on a graph that's 4.56 hours wide. A fifth of that is 45.6 L, and the
  // last reading was at 45.
  expect Account(Replay { fill: game.fills[1], progress: 0.2 })
    == Account { poured: 400, spilled: 50, leaked: 45, left: 305 }
  expect [0.0, 0.2, 0.9].map(progress => lost_so_far(game, progress)) == [60_000, 105_000, 260_000]
}

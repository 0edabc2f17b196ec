// Games that the tests of the rules and of the page share.
import ./bends { Bend, bends_in }
import ./fill { Setup }
import ./game { Game }
import ./jobs { Job, Seed }
import ./tilt { Tilt }
import ./wall { Spot, spot_near }

pub const three_fills = [
  Setup {},
  Setup { depth: 330, tilt: Tilt { bricks: 2, side: 3 } },
  Setup { depth: 330, tilt: Tilt { bricks: 2, side: 6 } },
]

pub fn game_after(job: Job, seed: Seed, setups: [Setup]) -> Game {
  var game = Game(job.pool(seed))
  for setup in setups { game.run_fill(setup) }
  game
}

pub fn all_lines(game: Game) -> List<Bend> {
  var lines = List<Bend>()
  for fill_number, fill in game.fills { lines += bends_in(fill, fill_number) }
  lines
}

pub fn spot_at(hour: Int, minutes: Int, centimeters: Int) -> Spot {
  spot_near(6 * hour + minutes / 10, 10 * centimeters)
}

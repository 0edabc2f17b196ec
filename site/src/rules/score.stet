// A sealed pool earns one star, another for saving water, and another for needing few fills.
import ./account { liters_lost, ml_per_liter }
import ./game { Game }
import ./pool { Pool }
import ./tilt { Bricks, ml_per_mm }
import ./wall { rim }

// A target is rounded up, so that it says little about where the holes are.
const target_step_liters = 50

// The water target allows for this many bricks, by adding `margin` millimeters to a tilted fill.
// One brick moves a bend 25 mm either way, and a fill has to start a little above the top bend.
table Allowance | bricks: Bricks | margin: Int {
  usual         | 1              | 60
  beginners     | 2              | 100
}

// Someone who's learning on one hole is allowed more.
fn allowance(pool: Pool) -> Allowance {
  if pool.holes.size == 1 { :beginners } else { :usual }
}

pub fn bricks_allowed(pool: Pool) -> Bricks { allowance(pool).bricks }

// This allows for one flat fill to the brim, and two tilted ones that just cover the holes.
pub fn liters_target(pool: Pool) -> Int {
  claim result > 0

  heights = pool.holes.map(hole => Int(hole.spot.height)).sorted()
  (lowest, highest) = (heights[0], heights[heights.size - 1])
  millimeters = (rim - lowest) + 2 * (highest - lowest + allowance(pool).margin)
  (millimeters * ml_per_mm / ml_per_liter).ceil_div(target_step_liters) * target_step_liters
}

// This counts the final fill too.
pub fn fills_target(pool: Pool) -> Int { pool.holes.size + 3 }

// This rounds up, so that it's over 100 as soon as the target has been missed.
pub fn percent_of_water(pool: Pool, lost: Int) -> Int {
  claim (result > 100) == (liters_lost(lost) > liters_target(pool))

  (100 * lost).ceil_div(liters_target(pool) * ml_per_liter)
}

pub fn is_within_water(game: Game) -> Bool { percent_of_water(game.pool, game.lost()) <= 100 }

pub fn is_within_fills(game: Game) -> Bool { game.fills.size <= fills_target(game.pool) }

pub fn stars(game: Game) -> Int {
  claim 0 <= result <= 3
  claim (result > 0) == (game.outcome == :sealed)

  // The stars go by the figures that the meters show.
  spec for_water = if liters_lost(game.lost()) <= liters_target(game.pool) { 1 } else { 0 }
  spec for_fills = if game.fills.size <= fills_target(game.pool) { 1 } else { 0 }
  claim if game.outcome == :sealed { result == 1 + for_water + for_fills }

  if game.outcome != :sealed { return 0 }
  1 + [is_within_water(game), is_within_fills(game)].count(is_met => is_met)
}

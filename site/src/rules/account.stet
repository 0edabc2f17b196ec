// The water as the player sees it: in whole liters, and as far as the playback has got.
import ./game { Game }
import ./replay { Progress, Replay, plays_forward }

pub const ml_per_liter = 1000

// This is where one fill's water is, in liters.
pub type Account {
  pub readonly poured: Int,
  pub readonly spilled: Int,
  pub readonly leaked: Int,
  pub readonly left: Int,
}
  claim @poured == @spilled + @leaked + @left
  claim @spilled >= 0 and @leaked >= 0 and @left >= 0

// A loss is rounded up, so that none of it is hidden.
pub fn liters_lost(milliliters: Int) -> Int {
  claim milliliters <= 1000 * result < milliliters + 1000

  milliliters.ceil_div(ml_per_liter)
}

pub fn Account.new(replay: Replay) -> Account {
  claim 1000 * result.poured == replay.fill.setup.poured()
  claim 1000 * result.spilled == replay.fill.setup.spilled()
  claim result.leaked == liters_lost(replay.now().leaked)

  Account {
    poured: replay.fill.setup.poured() / ml_per_liter,
    spilled: liters_lost(replay.fill.setup.spilled()),
    leaked: liters_lost(replay.now().leaked),
    left: replay.left_in_pool() / ml_per_liter,
  }
}

// Gives the milliliters that have gone downstairs, once the latest fill has been played this far.
pub fn lost_so_far(game: Game, progress: Progress) -> Int {
  // That's all that the earlier fills lost, and whatever this one was given and no longer holds.
  claim if game.fills.last() is some(fill) {
    result
      == game.fills[..game.fills.size - 1].sum(earlier => earlier.lost())
        + fill.setup.poured()
        - Replay { fill, progress }.left_in_pool()
  }

  claim 0 <= result <= game.lost()
  claim if progress == 1.0 { result == game.lost() }

  fill = game.fills.last() else return 0
  game.lost() - Replay { fill, progress }.yet_to_leak()
}

pub proof fn the_total_only_grows(game: Game, earlier: Progress, later: Progress) {
  require earlier <= later
  claim lost_so_far(game, earlier) <= lost_so_far(game, later)

  if game.fills.last() is some(fill) { plays_forward(fill, earlier, later) }
}

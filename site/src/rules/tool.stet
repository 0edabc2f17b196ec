// What the player holds over the wall. A piece is a patch or a guess, and a tool handles one kind.
import ./game { Game }
import ./pool { HoleSize }
import ./wall { Spot }

pub type Tool = patch | chalk(HoleSize)

pub fn Tool.piece_at(self, game: Game, spot: Spot) -> Int? {
  if self is :patch { game.patch_at(spot) } else { game.guess_at(spot) }
}

pub fn Tool.spot_of(self, game: Game, piece: Int) -> Spot {
  if self is :patch { game.patches[piece] } else { game.guesses[piece].spot }
}

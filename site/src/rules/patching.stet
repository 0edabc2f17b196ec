// Where "Patch my guesses" sticks its patches.
import ./chalk { Evidence, ruled_out_by }
import ./game { Game }
import ./pool { Hole }
import ./wall { Spot, covers }

// Lists the new patches, in order. It isn't told where the holes are, so it can't give them away.
fn choose_spots(seen: [Evidence], guesses: [Hole], patches: [Spot], spare: Int) -> List<Spot> {
  var spots = List<Spot>()
  for guess in guesses {
    is_bare = not is_covered(guess.spot, patches) and not is_covered(guess.spot, spots)
    if spots.size < spare and is_bare and ruled_out_by(seen, guess) is none {
      spots.push(guess.spot)
    }
  }

  spots
}

fn is_covered(spot: Spot, patches: [Spot]) -> Bool { patches.any(patch => covers(patch, spot)) }

pub fn spots_to_patch(game: Game, seen: [Evidence]) -> List<Spot> {
  if game.is_over() { return [] }
  choose_spots(seen, game.guesses, game.patches, game.spare_patches)
}

// Gives the number of patches that it stuck on.
pub fn patch_guesses(edit game: Game, seen: [Evidence]) -> Int {
  spots = spots_to_patch(game, seen)
  for spot in spots { _ = game.stick_patch(spot) }
  spots.size
}

// Where "Patch my guesses" sticks its patches.
import ./bends { Bend }
import ./chalk { Evidence, gather, ruled_out_by }
import ./game { Game, differ_only_in_patches }
import ./pool { Hole }
import ./score { stars }
import ./wall { Spot, covers, is_covered }

// Lists the new patches, in order. It isn't told where the holes are, so it can't give them away.
fn choose_spots(seen: [Evidence], guesses: [Hole], patches: [Spot], spare: Int) -> List<Spot> {
  require spare >= 0

  // The claims of `patch_guesses` rest on these.
  claim result.size <= spare
  claim every spot in result {
    any guess in guesses { guess.spot == spot and ruled_out_by(seen, guess) is none }
  }

  claim every spot in result {
    every patch in patches { not covers(patch, spot) }
  }

  claim every later in 0..result.size {
    every earlier in 0..later { not covers(result[earlier], result[later]) }
  }

  claim if result.size < spare or guesses.size <= spare {
    every guess in guesses {
      ruled_out_by(seen, guess) is not none
        or (any patch in patches { covers(patch, guess.spot) })
        or (any patch in result { covers(patch, guess.spot) })
    }
  }

  var spots = List<Spot>()
  for guess in guesses {
    is_bare = not is_covered(guess.spot, patches) and not is_covered(guess.spot, spots)
    if spots.size < spare and is_bare and ruled_out_by(seen, guess) is none {
      spots.push(guess.spot)
    }
  }

  spots
}

pub fn spots_to_patch(game: Game, seen: [Evidence]) -> List<Spot> {
  if game.is_over() { return [] }
  choose_spots(seen, game.guesses, game.patches, game.spare_patches)
}

// Gives the number of patches that it stuck on.
pub fn patch_guesses(edit game: Game, seen: [Evidence]) -> Int {
  claim differ_only_in_patches(game, old game) and stars(game) == stars(old game)
  claim game.patches == old game.patches + spots_to_patch(old game, seen)
  claim result == game.patches.size - old game.patches.size
  claim if old game.is_over() { identical(game, old game) }

  // No patch is wasted. Each new one is exactly on a guess that isn't ruled out, and that had none.
  claim every added in old game.patches.size..game.patches.size {
    spot = game.patches[added]
    (any guess in game.guesses { guess.spot == spot and ruled_out_by(seen, guess) is none })
      and every earlier in 0..added { not covers(game.patches[earlier], spot) }
  }

  // No guess is missed, unless the patches run out.
  claim game.is_over() or game.spare_patches == 0 or every guess in game.guesses {
    game.is_patched(guess) or ruled_out_by(seen, guess) is not none
  }

  spots = spots_to_patch(game, seen)
  for spot in spots { _ = game.stick_patch(spot) }
  spots.size
}

// Two games that have looked the same get the same patches, wherever their holes are.
pub proof fn goes_by_what_was_seen(a: Game, b: Game, marks: [Bend]) {
  require a.runs == b.runs and a.fills == b.fills and a.outcome == b.outcome
  require a.guesses == b.guesses and a.patches == b.patches and a.spare_patches == b.spare_patches
  claim spots_to_patch(a, gather(a, marks, false)) == spots_to_patch(b, gather(b, marks, false))
}

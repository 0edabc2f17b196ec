// One attempt at one pool: the fills that have been run, the patches, and how it ended.
import ./fill { Fill, Setup, leak_of }
import ./pool { Hole, Pool }
import ./wall { Spot, covers, rim }

pub type Outcome = searching | sealed | given_up

pub type Game {
  pub readonly pool: Pool,
  pub readonly patches: List<Spot> = [],
  pub readonly spare_patches: Int,
  pub readonly fills: List<Fill> = [],
  pub readonly outcome: Outcome = :searching,
}
  claim @spare_patches >= 0 and @patches.size + @spare_patches == @pool.holes.size
  // Nobody is told that a pool is sealed while it has a hole that's open.
  claim if @outcome == :sealed {
    every hole in @pool.holes {
      any patch in @patches { covers(patch, hole.spot) }
    }
  }

pub fn Game.new(take pool: Pool) -> Game {
  spare_patches = pool.holes.size
  Game { pool, spare_patches }
}

pub fn Game.is_over(self) -> Bool { @outcome != :searching }

pub fn Game.is_patched(self, hole: Hole) -> Bool { @patches.any(patch => covers(patch, hole.spot)) }

// Gives the milliliters that have gone downstairs in all the fills.
pub fn Game.lost(self) -> Int { @fills.sum(fill => fill.lost()) }

// Only a flat pool that's full to the brim has the whole wall under water.
pub fn wets_whole_wall(setup: Setup) -> Bool { setup.depth == rim and setup.tilt.bricks == 0 }

pub fn Game.run_fill(edit self, setup: Setup) {
  claim if old @is_over() { identical(self, old self) }
  claim @patches == old @patches and identical(@pool, old @pool)

  claim @lost() >= old @lost()

  // Only the holes that have no patch leak.
  claim if not old @is_over() {
    @fills.last() is some(fill) and every reading in fill.readings {
      reading.flow == @pool.holes
        .filter(hole => not @is_patched(hole))
        .sum(hole => leak_of(hole, setup.tilt, reading.level))
    }
  }

  // The total grows by just what was poured in and is no longer there.
  claim if not old @is_over() {
    @fills.last() is some(fill)
      and @lost() == old @lost() + setup.poured() - setup.tilt.volume_at(fill.last().level)
  }

  claim if not old @is_over() {
    (@outcome == :sealed)
      == (wets_whole_wall(setup) and every hole in @pool.holes { @is_patched(hole) })
  }

  if @is_over() { return }
  open_holes = @pool.holes.filter(hole => not @is_patched(hole))
  fill = Fill.run(setup, open_holes)
  if wets_whole_wall(setup) and fill.lost() == 0 { @outcome = :sealed }
  @fills.push(fill)
}

// Gives the new patch's number, or none if there's no patch to spare.
pub fn Game.stick_patch(edit self, spot: Spot) -> Int? {
  claim (result is none) == (old @is_over() or old @spare_patches == 0)
  claim if result is none { identical(self, old self) } else { @patches == old @patches + [spot] }

  if @is_over() or @spare_patches == 0 { return none }
  @patches.push(spot)
  @spare_patches -= 1
  @patches.size - 1
}

pub fn Game.move_patch(edit self, patch: Int, spot: Spot) {
  require 0 <= patch < @patches.size

  if not @is_over() { @patches[patch] = spot }
}

pub fn Game.peel_patch(edit self, patch: Int) {
  require 0 <= patch < @patches.size

  if @is_over() { return }
  _ = @patches.remove(patch)
  @spare_patches += 1
}

// Finds the patch that's on top at this spot.
pub fn Game.patch_at(self, spot: Spot) -> Int? {
  @patches.find_last_where(patch => covers(patch, spot))
}

pub fn Game.give_up(edit self) {
  if not @is_over() { @outcome = :given_up }
}

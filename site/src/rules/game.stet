// One attempt at one pool: the fills that were run, the patches and guesses, and how it ended.
import ./fill { Fill, Setup, leak_of }
import ./pool { Hole, Pool }
import ./wall { Spot, covers, is_covered, rim, steps_between }

pub type Outcome = searching | sealed | given_up

// `patches` are the ones that were on the wall during this fill.
pub data Run { setup: Setup, patches: List<Spot> }

// A guess is a hole that the player has chalked on the wall, which may or may not be there.
pub type Game {
  pub readonly pool: Pool,
  pub readonly patches: List<Spot> = [],
  pub readonly spare_patches: Int,
  pub readonly guesses: List<Hole> = [],
  pub readonly runs: List<Run> = [],
  pub readonly fills: List<Fill> = [],
  pub readonly outcome: Outcome = :searching,
}
  claim @spare_patches >= 0 and @patches.size + @spare_patches == @pool.holes.size
  claim @guesses.size <= @pool.holes.size
  // Nobody is told that a pool is sealed while it has a hole that's open.
  claim if @outcome == :sealed {
    every hole in @pool.holes {
      any patch in @patches { covers(patch, hole.spot) }
    }
  }
  // The fills follow from the runs, and so does a win. That's why a diary needs only the runs.
  claim @fills.size == @runs.size
  claim every i, run in @runs { @fills[i] == run.fill(@pool.holes) }
  claim (@outcome == :sealed) == (@runs.last() is some(run) and run.seals(@pool))
  claim every i in 0..@runs.size - 1 { not @runs[i].seals(@pool) }
  claim every run in @runs { run.patches.size <= @pool.holes.size }
  claim if @outcome == :sealed { @runs.last() is some(run) and run.patches == @patches }

pub fn Run.open_holes(self, holes: [Hole]) -> List<Hole> {
  holes.filter(hole => not is_covered(hole.spot, @patches))
}

pub fn Run.fill(self, holes: [Hole]) -> Fill { Fill.run(@setup, @open_holes(holes)) }

pub spec fn Run.seals(self, pool: Pool) -> Bool {
  wets_whole_wall(@setup) and every hole in pool.holes {
    any patch in @patches { covers(patch, hole.spot) }
  }
}

pub fn Game.new(take pool: Pool) -> Game {
  claim identical(result.pool, old pool) and result.outcome == :searching
  claim result.patches.is_empty() and result.fills.is_empty() and result.guesses.is_empty()

  spare_patches = pool.holes.size
  Game { pool, spare_patches }
}

pub fn Game.is_over(self) -> Bool {
  claim result == (@outcome is :sealed | :given_up)

  @outcome != :searching
}

// Says whether leaving this game would throw away anything that the player has done.
pub fn Game.is_under_way(self) -> Bool {
  claim result == (not @is_over() and self != Game(@pool))

  not @is_over() and (@fills.size > 0 or @patches.size > 0 or @guesses.size > 0)
}

pub fn Game.is_patched(self, hole: Hole) -> Bool {
  claim result == any patch in @patches { covers(patch, hole.spot) }

  is_covered(hole.spot, @patches)
}

// Gives the milliliters that have gone downstairs in all the fills.
pub fn Game.lost(self) -> Int { @fills.sum(fill => fill.lost()) }

// Only a flat pool that's full to the brim has the whole wall under water.
pub fn wets_whole_wall(setup: Setup) -> Bool {
  claim result == (setup.first_level() - setup.tilt.lift() == rim)

  setup.depth == rim and setup.tilt.bricks == 0
}

pub fn Game.run_fill(edit self, setup: Setup) {
  claim if old @is_over() { identical(self, old self) }
  claim @patches == old @patches and @guesses == old @guesses and identical(@pool, old @pool)

  claim if not old @is_over() { @runs == old @runs + [Run { setup, patches: @patches }] }

  // There's one more fill, which was set up as asked, and the earlier ones are as they were.
  claim if not old @is_over() {
    @fills == old @fills + [Fill.run(setup, @pool.holes.filter(hole => not @is_patched(hole)))]
  }

  claim @lost() >= old @lost()
  claim @outcome == old @outcome or @outcome == :sealed

  // Only the holes that have no patch leak.
  claim if not old @is_over() {
    @fills.last() is some(fill) and every reading in fill.readings {
      reading.flow == @pool.holes
        .filter(hole => not @is_patched(hole))
        .sum(hole => leak_of(hole, setup.tilt, reading.level))
    }
  }

  // The total grows by just what was poured in and is no longer there.
  claim if not old @is_over() {
    @fills.last() is some(fill)
      and @lost() == old @lost() + setup.poured() - setup.tilt.volume_at(fill.last().level)
  }

  claim if not old @is_over() {
    (@outcome == :sealed)
      == (wets_whole_wall(setup) and every hole in @pool.holes { @is_patched(hole) })
  }

  if @is_over() { return }
  run = Run { setup, patches: @patches }
  fill = run.fill(@pool.holes)
  if wets_whole_wall(setup) and fill.lost() == 0 { @outcome = :sealed }
  @runs.push(run)
  @fills.push(fill)
}

pub spec fn differ_only_in_patches(after: Game, before: Game) -> Bool {
  identical(after.pool, before.pool)
    and after.guesses == before.guesses
    and after.runs == before.runs
    and identical(after.fills, before.fills)
    and after.lost() == before.lost()
    and after.outcome == before.outcome
}

// Gives the new patch's number, or none if there's no patch to spare.
pub fn Game.stick_patch(edit self, spot: Spot) -> Int? {
  claim (result is none) == (old @is_over() or old @spare_patches == 0)
  claim if result is none { identical(self, old self) } else { @patches == old @patches + [spot] }
  claim if result is some(patch) { patch == old @patches.size }
  claim differ_only_in_patches(self, old self)

  if @is_over() or @spare_patches == 0 { return none }
  @patches.push(spot)
  @spare_patches -= 1
  @patches.size - 1
}

pub fn Game.move_patch(edit self, patch: Int, spot: Spot) {
  require 0 <= patch < @patches.size
  claim if old @is_over() {
    identical(self, old self)
  } else {
    @patches == (old @patches)[..patch] + [spot] + (old @patches)[patch + 1..]
  }

  claim differ_only_in_patches(self, old self)

  if not @is_over() { @patches[patch] = spot }
}

pub fn Game.peel_patch(edit self, patch: Int) {
  require 0 <= patch < @patches.size
  claim if old @is_over() {
    identical(self, old self)
  } else {
    @patches == (old @patches)[..patch] + (old @patches)[patch + 1..]
  }

  claim differ_only_in_patches(self, old self)

  if @is_over() { return }
  _ = @patches.remove(patch)
  @spare_patches += 1
}

// Finds the patch that's on top at this spot.
pub fn Game.patch_at(self, spot: Spot) -> Int? {
  claim if result is some(found) { 0 <= found < @patches.size and covers(@patches[found], spot) }
  claim every i, patch in @patches {
    if covers(patch, spot) { result is some(found) and found >= i }
  }

  @patches.find_last_where(patch => covers(patch, spot))
}

pub spec fn differ_only_in_guesses(after: Game, before: Game) -> Bool {
  identical(after.pool, before.pool)
    and after.patches == before.patches
    and after.runs == before.runs
    and identical(after.fills, before.fills)
    and after.lost() == before.lost()
    and after.outcome == before.outcome
}

// Gives the new guess's number, or none if there's no chalk left.
pub fn Game.chalk_guess(edit self, guess: Hole) -> Int? {
  claim (result is none) == (old @is_over() or old @guesses.size == @pool.holes.size)
  claim if result is none { identical(self, old self) } else { @guesses == old @guesses + [guess] }
  claim if result is some(number) { number == old @guesses.size }
  claim differ_only_in_guesses(self, old self)

  if @is_over() or @guesses.size == @pool.holes.size { return none }
  @guesses.push(guess)
  @guesses.size - 1
}

pub fn Game.move_guess(edit self, guess: Int, spot: Spot) {
  require 0 <= guess < @guesses.size
  claim if old @is_over() {
    identical(self, old self)
  } else {
    moved = Hole { spot, size: (old @guesses)[guess].size }
    @guesses == (old @guesses)[..guess] + [moved] + (old @guesses)[guess + 1..]
  }

  claim differ_only_in_guesses(self, old self)

  if not @is_over() { @guesses[guess].spot = spot }
}

pub fn Game.rub_out_guess(edit self, guess: Int) {
  require 0 <= guess < @guesses.size
  claim if old @is_over() {
    identical(self, old self)
  } else {
    @guesses == (old @guesses)[..guess] + (old @guesses)[guess + 1..]
  }

  claim differ_only_in_guesses(self, old self)

  if not @is_over() { _ = @guesses.remove(guess) }
}

// A guess can be picked up from as far away as a patch. It's drawn smaller than one, though, so
// this finds the nearest, and only on a tie the one that's on top.
pub fn Game.guess_at(self, spot: Spot) -> Int? {
  claim (result is none) == every guess in @guesses { not covers(guess.spot, spot) }
  claim if result is some(found) {
    0 <= found < @guesses.size and covers(@guesses[found].spot, spot)
  }

  within_reach = @guesses.filter(guess => covers(guess.spot, spot))
  nearest = try within_reach.reversed().min_by(guess => cursor_steps(guess.spot, spot))
  @guesses.find_last_where(guess => guess == nearest)
}

fn cursor_steps(a: Spot, b: Spot) -> Int {
  steps_between(a.bearing, b.bearing) + (a.height - b.height).abs() / 10
}

pub fn Game.give_up(edit self) {
  claim @outcome == if old @outcome == :sealed { Outcome.sealed } else { :given_up }
  claim identical(@pool, old @pool) and @patches == old @patches and @runs == old @runs
  claim identical(@fills, old @fills) and @lost() == old @lost() and @guesses == old @guesses

  if not @is_over() { @outcome = :given_up }
}

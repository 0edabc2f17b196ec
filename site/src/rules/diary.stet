// What the player has done with one pool. A game is restored by doing it all again, so whatever
// has been saved, the restored game keeps the rules.
import json { Json }
import ./bends { Bend, bends_in }
import ./fill { Setup }
import ./game { Game, Run, differ_only_in_patches }
import ./jobs { Job, Seed }
import ./pool { Hole, Pool }
import ./wall { Spot }

// This is all that's saved of a marked bend. The rest is found again by running its fill.
pub data SavedMark { fill_number: Int, level: Int }

SavedMark is Json { fill_number as "fill" }

// `plan` is how the controls were last set, whether or not that fill was run.
pub data Diary {
  job: Job,
  seed: Seed,
  runs: List<Run> = [],
  patches: List<Spot> = [],
  marks: List<SavedMark> = [],
  has_given_up: Bool = false,
  plan: Setup = Setup {},
  guesses: List<Hole> = [],
}

Diary is Json

fn as_saved(bend: Bend) -> SavedMark {
  SavedMark { fill_number: bend.fill_number, level: bend.level }
}

pub fn Diary.of(job: Job, seed: Seed, game: Game, marks: [Bend], plan: Setup) -> Diary {
  Diary {
    job,
    seed,
    runs: game.runs,
    patches: game.patches,
    marks: marks.map(as_saved),
    has_given_up: game.outcome == :given_up,
    plan,
    guesses: game.guesses,
  }
}

// Whatever moves led to a game, its diary gives back that very game, and its controls.
pub proof fn restores_the_game(job: Job, seed: Seed, game: Game, marks: [Bend], plan: Setup) {
  require game.pool == job.pool(seed)
  claim Diary.of(job, seed, game, marks, plan).game() == game
  claim Diary.of(job, seed, game, marks, plan).plan == plan
}

spec fn can_be_played(runs: [Run], pool: Pool) -> Bool {
  every i, run in runs {
    run.patches.size <= pool.holes.size and (i == runs.size - 1 or not run.seals(pool))
  }
}

pub fn Diary.game(self) -> Game {
  claim result.pool == @job.pool(@seed)
  claim if can_be_played(@runs, result.pool) { result.runs == @runs }
  claim if result.outcome != :sealed { (result.outcome == :given_up) == @has_given_up }
  claim if result.outcome != :sealed and @patches.size <= result.pool.holes.size {
    result.patches == @patches
  }

  claim if @guesses.size <= result.pool.holes.size { result.guesses == @guesses }

  // The guesses go first, since a run may end the game.
  var game = Game(@job.pool(@seed))
  spec pool = game.pool
  for guess in @guesses { _ = game.chalk_guess(guess) }
  for done, run in @runs {
    invariant game.pool == pool and game.outcome != :given_up

    // The game has had just the runs so far, and Game's own claims then settle its fills.
    invariant if can_be_played(@runs, pool) { game.runs == @runs[..done] }

    replace_patches(edit game, run.patches)
    game.run_fill(run.setup)
  }

  replace_patches(edit game, @patches)
  if @has_given_up { game.give_up() }
  game
}

fn replace_patches(edit game: Game, patches: [Spot]) {
  claim differ_only_in_patches(game, old game)
  claim if not game.is_over() and patches.size <= game.pool.holes.size { game.patches == patches }

  for patch in reverse 0..game.patches.size {
    invariant game.is_over() or game.patches.size == patch

    game.peel_patch(patch)
  }

  for done, spot in patches {
    invariant game.is_over()
      or patches.size > game.pool.holes.size
      or game.patches == patches[..done]

    _ = game.stick_patch(spot)
  }
}

pub fn is_bend_of(game: Game, bend: Bend) -> Bool {
  game.fills.get(bend.fill_number) is some(fill) and bends_in(fill, bend.fill_number).has(bend)
}

pub fn Diary.marked_bends(self, game: Game) -> List<Bend> {
  claim every bend: Bend {
    result.has(bend) == (is_bend_of(game, bend) and @marks.has(as_saved(bend)))
  }

  var marked = List<Bend>()
  for fill_number, fill in game.fills {
    invariant every bend: Bend {
      marked.has(bend)
        == (bend.fill_number < fill_number
          and is_bend_of(game, bend)
          and @marks.has(as_saved(bend)))
    }

    marked += bends_in(fill, fill_number).filter(bend => @marks.has(as_saved(bend)))
  }

  marked
}

// The same bends are marked too, though they may be listed in another order.
pub proof fn restores_the_marks(
  job: Job,
  seed: Seed,
  game: Game,
  marks: [Bend],
  plan: Setup,
  bend: Bend,
) {
  require every mark in marks { is_bend_of(game, mark) }
  claim Diary.of(job, seed, game, marks, plan).marked_bends(game).has(bend) == marks.has(bend)
}

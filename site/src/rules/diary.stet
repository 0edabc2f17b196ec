// What the player has done with one pool. A game is restored by doing it all again, so whatever
// has been saved, the restored game keeps the rules.
import json { Json }
import ./bends { Bend, bends_in }
import ./game { Game, Run }
import ./jobs { Job, Seed }
import ./wall { Spot }

pub data Mark { fill: Int, level: Int }

pub data Diary {
  job: Job,
  seed: Seed,
  runs: List<Run> = [],
  patches: List<Spot> = [],
  marks: List<Mark> = [],
  has_given_up: Bool = false,
}

Diary is Json

pub fn mark_of(bend: Bend) -> Mark { Mark { fill: bend.fill, level: bend.level } }

pub fn Diary.game(self) -> Game {
  var game = Game(@job.pool(@seed))
  for run in @runs {
    replace_patches(edit game, run.patches)
    game.run_fill(run.setup)
  }

  replace_patches(edit game, @patches)
  if @has_given_up { game.give_up() }
  game
}

fn replace_patches(edit game: Game, patches: [Spot]) {
  for patch in reverse 0..game.patches.size { game.peel_patch(patch) }
  for spot in patches { _ = game.stick_patch(spot) }
}

pub fn Diary.marked_bends(self, game: Game) -> List<Bend> {
  var marked = List<Bend>()
  for number, fill in game.fills {
    marked += bends_in(fill, number).filter(bend => @marks.has(mark_of(bend)))
  }

  marked
}

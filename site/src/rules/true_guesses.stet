// The proofs that chalk never denies the truth.
import ./account { Account }
import ./bends { Bend, bends_in, each_wet_hole_has_a_line, sizes_are_the_leaks_that_stop }
import ./chalk {
  Evidence, curve, explained_lines, forecast, gather, is_sum_of_sizes, ruled_out_by, suits,
}
import ./diary { is_bend_of }
import ./fill { Setup, holes_drain_alike_in_any_order }
import ./game { Game, Run }
import ./patching { spots_to_patch }
import ./pool { Hole }
import ./replay { Replay }
import ./wall { covers }

pub proof fn a_hole_is_never_ruled_out(game: Game, marks: [Bend], is_draining: Bool, hole: Hole) {
  require not is_draining or game.runs.size > 0
  require game.pool.holes.has(hole)
  claim ruled_out_by(gather(game, marks, is_draining), hole) is none

  if ruled_out_by(gather(game, marks, is_draining), hole) is some(fill_number) {
    belongs_to_its_own_line(
      Evidence.of(game, marks, fill_number),
      game.pool.holes,
      fill_number,
      hole,
    )
  }
}

proof fn belongs_to_its_own_line(evidence: Evidence, holes: [Hole], fill_number: Int, hole: Hole) {
  require holes.has(hole)
  require every bend in bends_in(evidence.run.fill(holes), fill_number) { evidence.lines.has(bend) }
  claim if evidence.counts(hole) {
    evidence.line_of(hole) is some(line) and line.distance_to(hole.spot) == 0
  }

  if evidence.counts(hole) {
    spec open = evidence.run.open_holes(holes)
    each_wet_hole_has_a_line(evidence.run.setup, open, fill_number, hole)
    sizes_are_the_leaks_that_stop(evidence.run.setup, open, fill_number)
    spec found = bends_in(evidence.run.fill(holes), fill_number)
      .first_where(line => line.tilt.level_of(hole.spot) == line.level)
    if found is some(own) {
      // The line's tag is this hole's size plus those of the others on it, so it suits the hole.
      the_others_add_up(open.filter(other => own.tilt.level_of(other.spot) == own.level), hole)
      prove evidence.lines.has(own) and own.distance_to(hole.spot) == 0
    }
  }
}

proof fn the_others_add_up(holes: [Hole], one: Hole) {
  spec total = holes.sum(hole => hole.size.liters_an_hour)
  claim is_sum_of_sizes(total)
  claim if holes.has(one) { is_sum_of_sizes(total - one.size.liters_an_hour) }

  if holes.size > 0 { the_others_add_up(holes[1..], one) }
}

pub proof fn the_holes_explain_every_line(
  game: Game,
  marks: [Bend],
  is_draining: Bool,
  line: Bend,
) {
  require is_permutation(game.guesses, game.pool.holes)
  require every mark in marks { is_bend_of(game, mark) }

  // The line's own fill has been played back, and has no unmarked bend.
  require marks.has(line) and not (is_draining and line.fill_number == game.fills.size - 1)
  require every bend in bends_in(game.fills[line.fill_number], line.fill_number) { marks.has(bend) }
  claim explained_lines(gather(game, marks, is_draining), game.guesses).has(line)

  prove is_bend_of(game, line)

  spec evidence = Evidence.of(game, marks, line.fill_number)
  prove every marked in evidence.lines {
    marked.fill_number == line.fill_number and is_bend_of(game, marked)
  }

  prove evidence.run.fill(game.pool.holes) == game.fills[line.fill_number]
  its_holes_add_up_to_its_tag(evidence, game.pool.holes, line)
  permutation_sum(game.guesses, game.pool.holes, hole => evidence.share_of(hole, line))
  prove gather(game, marks, is_draining)[line.fill_number] == evidence
  prove evidence.lines.has(line)
}

proof fn its_holes_add_up_to_its_tag(evidence: Evidence, holes: [Hole], line: Bend) {
  spec bends = bends_in(evidence.run.fill(holes), line.fill_number)

  require bends.has(line)
  require every bend in bends { evidence.lines.has(bend) }
  require every marked in evidence.lines { bends.has(marked) }

  claim holes.sum(hole => evidence.share_of(hole, line)) == line.size

  // No other line is as near to a hole as its own, so each line gets just the holes that made it.
  prove every hole in holes {
    evidence.share_of(hole, line) == leak_stopped(evidence.run, hole, line)
  } by {
    belongs_to_its_own_line(evidence, holes, line.fill_number, hole)
  }

  sizes_are_the_leaks_that_stop(
    evidence.run.setup,
    evidence.run.open_holes(holes),
    line.fill_number,
  )
  leaks_add_up(evidence.run, holes, line)
}

spec fn leak_stopped(run: Run, hole: Hole, line: Bend) -> Int {
  is_open = not run.patches.any(patch => covers(patch, hole.spot))
  if is_open and line.tilt.level_of(hole.spot) == line.level { hole.size.liters_an_hour } else { 0 }
}

proof fn leaks_add_up(run: Run, holes: [Hole], line: Bend) {
  claim holes.sum(hole => leak_stopped(run, hole, line))
    == run.open_holes(holes)
      .filter(hole => line.tilt.level_of(hole.spot) == line.level)
      .sum(hole => hole.size.liters_an_hour)
}

pub proof fn the_holes_give_the_real_curve(
  game: Game,
  marks: [Bend],
  is_draining: Bool,
  fill_number: Int,
) {
  require is_permutation(game.guesses, game.pool.holes)
  require 0 <= fill_number < game.fills.size - if is_draining { 1 } else { 0 }
  claim curve(gather(game, marks, is_draining), game.guesses, fill_number)
    == game.fills[fill_number]

  drain_alike(game.runs[fill_number], game.pool.holes, game.guesses)
}

pub proof fn the_holes_give_the_real_loss(game: Game, setup: Setup) {
  require is_permutation(game.guesses, game.pool.holes)

  // This is the fill that `Game.run_fill` would add.
  spec real = Run { setup, patches: game.patches }.fill(game.pool.holes)
  spec water = Account(Replay { fill: real })
  claim forecast(game, setup) == water.spilled + water.leaked

  drain_alike(Run { setup, patches: game.patches }, game.pool.holes, game.guesses)
}

proof fn drain_alike(run: Run, holes: [Hole], guesses: [Hole]) {
  require is_permutation(guesses, holes)
  claim run.fill(guesses) == run.fill(holes)

  holes_drain_alike_in_any_order(run.setup, run.open_holes(holes), run.open_holes(guesses))
}

// With the holes chalked on a wall that has no patch, one press is all that the final fill needs.
pub proof fn patching_the_holes_seals_the_pool(game: Game, marks: [Bend]) {
  require is_permutation(game.guesses, game.pool.holes)
  require game.patches.is_empty() and not game.is_over()

  spec patches = spots_to_patch(game, gather(game, marks, false))
  claim Run { setup: Setup {}, patches }.seals(game.pool)

  prove every hole in game.pool.holes {
    ruled_out_by(gather(game, marks, false), hole) is none
  } by {
    a_hole_is_never_ruled_out(game, marks, false, hole)
  }
}

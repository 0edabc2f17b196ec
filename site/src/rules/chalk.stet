// What the fills say about the player's guesses.
import ./account { liters_lost }
import ./bends { Bend, bends_in }
import ./fill { Fill, Setup }
import ./game { Game, Run }
import ./pool { Hole, HoleSize }
import ./wall { is_covered }

// What the player has seen of one fill, where `lines` are its marked bends. Guesses are judged by
// this alone, and it doesn't say where the holes are.
pub data Evidence { run: Run, lines: List<Bend>, has_unmarked_bend: Bool }

pub fn Evidence.of(game: Game, marks: [Bend], fill_number: Int) -> Evidence {
  lines = marks.filter(line => line.fill_number == fill_number)
  has_unmarked_bend =
    bends_in(game.fills[fill_number], fill_number).any(bend => not lines.has(bend))
  Evidence { run: game.runs[fill_number], lines, has_unmarked_bend }
}

// Lists the fills that have been played back, in order.
pub fn gather(game: Game, marks: [Bend], is_draining: Bool) -> List<Evidence> {
  require not is_draining or game.runs.size > 0
  claim result.size == game.runs.size - if is_draining { 1 } else { 0 }
  claim every fill_number, evidence in result { evidence == Evidence.of(game, marks, fill_number) }

  played = if is_draining { game.runs.size - 1 } else { game.runs.size }
  List.filled_by(played, fill_number => Evidence.of(game, marks, fill_number))
}

// Says whether some 20s, 35s and 50s, or none at all, add up to this. Two 35s are a 20 and a 50,
// and two 50s are five 20s, so no sum needs more than one of either.
pub fn is_sum_of_sizes(total: Int) -> Bool {
  [0, 35, 50, 85].any(others => total >= others and (total - others) % 20 == 0)
}

pub fn suits(line: Bend, size: HoleSize) -> Bool {
  line.size >= size.liters_an_hour and is_sum_of_sizes(line.size - size.liters_an_hour)
}

fn fits(line: Bend, guess: Hole) -> Bool {
  suits(line, guess.size) and line.passes_through(guess.spot)
}

pub fn Evidence.counts(self, guess: Hole) -> Bool {
  @run.setup.tilt.level_of(guess.spot) < @run.setup.first_level()
    and not is_covered(guess.spot, @run.patches)
}

// Finds the line that a guess belongs to in this fill.
pub fn Evidence.line_of(self, guess: Hole) -> Bend? {
  claim never panics
  claim (result is none) == (not @counts(guess) or every line in @lines { not fits(line, guess) })
  claim if result is some(chosen) { @lines.has(chosen) and fits(chosen, guess) }

  // No line that fits is nearer, and none that's as near is higher.
  claim if result is some(chosen) {
    every line in @lines {
      farther = line.distance_to(guess.spot) - chosen.distance_to(guess.spot)
      not fits(line, guess) or farther > 0 or (farther == 0 and line.level <= chosen.level)
    }
  }

  if not @counts(guess) { return none }
  near = @lines.filter(line => fits(line, guess))
  near.min_by(line => (line.distance_to(guess.spot), -line.level))
}

// Gives the liters an hour that a guess puts toward a line's tag.
pub fn Evidence.share_of(self, guess: Hole, line: Bend) -> Int {
  if @line_of(guess) == line { guess.size.liters_an_hour } else { 0 }
}

pub fn Evidence.explains(self, guesses: [Hole], line: Bend) -> Bool {
  guesses.sum(guess => @share_of(guess, line)) == line.size
}

pub fn explained_lines(seen: [Evidence], guesses: [Hole]) -> List<Bend> {
  claim every evidence in seen {
    every line in evidence.lines { result.has(line) or not evidence.explains(guesses, line) }
  }

  seen.flat_map(evidence => evidence.lines.filter(line => evidence.explains(guesses, line)))
}

fn Evidence.rules_out(self, guess: Hole) -> Bool {
  not @has_unmarked_bend and @counts(guess) and @line_of(guess) is none
}

// Gives the number of the first fill that rules a guess out.
pub fn ruled_out_by(seen: [Evidence], guess: Hole) -> Int? {
  seen.find_where(evidence => evidence.rules_out(guess))
}

// Gives what a fill that's been played back would have done, if the guesses were the only holes.
pub fn curve(seen: [Evidence], guesses: [Hole], fill_number: Int) -> Fill? {
  if guesses.is_empty() { return none }
  (try seen.get(fill_number)).run.fill(guesses)
}

// Gives the liters that the next fill would lose, if the guesses were the only holes.
pub fn forecast(game: Game, setup: Setup) -> Int? {
  if game.guesses.is_empty() { return none }
  liters_lost(Run { setup, patches: game.patches }.fill(game.guesses).lost())
}

// Two games may have different holes, and a latest fill that's about to show it. Until it has, the
// same marks and guesses get the same answers, since those come from the evidence alone.
pub proof fn gives_nothing_away(a: Game, b: Game, marks: [Bend], is_draining: Bool, next: Setup) {
  require not is_draining or a.runs.size > 0
  require a.runs == b.runs and a.patches == b.patches and a.guesses == b.guesses
  require every fill_number, fill in a.fills {
    fill == b.fills[fill_number] or (is_draining and fill_number == a.fills.size - 1)
  }

  claim gather(a, marks, is_draining) == gather(b, marks, is_draining)
  claim forecast(a, next) == forecast(b, next)
}

// What the fills say about the player's guesses.
import ./account { liters_lost }
import ./bends { Bend, bends_in }
import ./fill { Fill, Setup }
import ./game { Game, Run }
import ./pool { Hole, HoleSize }
import ./wall { covers }

// What the player has seen of one fill, where `lines` are its marked bends. Guesses are judged by
// this alone, and it doesn't say where the holes are.
pub data Evidence { run: Run, lines: List<Bend>, has_unmarked_bend: Bool }

// Lists the fills that have been played back, in order.
pub fn gather(game: Game, marks: [Bend], is_draining: Bool) -> List<Evidence> {
  var seen = List<Evidence>()
  for number, run in game.runs {
    if is_draining and number == game.runs.size - 1 { break }
    lines = marks.filter(line => line.fill == number)
    has_unmarked_bend = bends_in(game.fills[number], number).any(bend => not lines.has(bend))
    seen.push(Evidence { run, lines, has_unmarked_bend })
  }

  seen
}

// Says whether some 20s, 35s and 50s, or none at all, add up to this. Two 35s are a 20 and a 50,
// and two 50s are five 20s, so no sum needs more than one of either.
fn is_sum_of_sizes(total: Int) -> Bool {
  [0, 35, 50, 85].any(others => total >= others and (total - others) % 20 == 0)
}

pub fn suits(line: Bend, size: HoleSize) -> Bool {
  is_sum_of_sizes(line.size - size.liters_an_hour)
}

fn Evidence.counts(self, guess: Hole) -> Bool {
  @run.setup.tilt.level_of(guess.spot) < @run.setup.first_level()
    and not @run.patches.any(patch => covers(patch, guess.spot))
}

// Finds the line that a guess belongs to in this fill.
fn Evidence.line_of(self, guess: Hole) -> Bend? {
  if not @counts(guess) { return none }
  near = @lines.filter(line => suits(line, guess.size) and line.passes_through(guess.spot))
  near.min_by(line => (line.distance_to(guess.spot), -line.level))
}

fn Evidence.explains(self, guesses: [Hole], line: Bend) -> Bool {
  own = guesses.filter(guess => @line_of(guess) == line)
  own.sum(guess => guess.size.liters_an_hour) == line.size
}

pub fn explained_lines(seen: [Evidence], guesses: [Hole]) -> List<Bend> {
  seen.flat_map(fill => fill.lines.filter(line => fill.explains(guesses, line)))
}

fn Evidence.rules_out(self, guess: Hole) -> Bool {
  not @has_unmarked_bend and @counts(guess) and @line_of(guess) is none
}

// Gives the number of the first fill that rules a guess out.
pub fn ruled_out_by(seen: [Evidence], guess: Hole) -> Int? {
  seen.find_where(fill => fill.rules_out(guess))
}

// Gives what a fill that's been played back would have done, if the guesses were the only holes.
pub fn curve(seen: [Evidence], guesses: [Hole], number: Int) -> Fill? {
  if guesses.is_empty() { return none }
  (try seen.get(number)).run.fill(guesses)
}

// Gives the liters that the next fill would lose, if the guesses were the only holes.
pub fn forecast(game: Game, setup: Setup) -> Int? {
  if game.guesses.is_empty() { return none }
  liters_lost(Run { setup, patches: game.patches }.fill(game.guesses).lost())
}

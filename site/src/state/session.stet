// The game on show, what the page works out from it, and the moves that the player can make in it.
import ../rules/account
import ../rules/bends { Bend, bends_in }
import ../rules/chalk
import ../rules/diary { Diary, is_bend_of }
import ../rules/fill { Depth, Setup }
import ../rules/game { Game, Outcome }
import ../rules/jobs { Job, Seed }
import ../rules/patching
import ../rules/pool { Hole }
import ../rules/replay { Replay }
import ../rules/score
import ../rules/tilt { Bricks, Hour }
import ../rules/tool { Tool }
import ../rules/wall { Spot }
import ./diaries
import ./playback

// All that starts over when another game opens, apart from the game itself.
data Sitting {
  job: Job,
  seed: Seed,
  // These are the bends that the player has found, in all the fills.
  marks: List<Bend>,
  // This is how the next test fill will be set up.
  plan: Setup,
  // This is the number of the fill whose graph is showing.
  shown: Int,
}

fn Sitting.new(saved: Diary, played: Game) -> Sitting {
  Sitting {
    job: saved.job,
    seed: saved.seed,
    marks: saved.marked_bends(played),
    plan: saved.plan,
    shown: max(0, played.fills.size - 1),
  }
}

var first_diary = diaries.of_linked_pool()

// The page follows a var's fields one by one, but no deeper. So the game is a var of its own, or
// else dragging a piece would redo all that's worked out from the fills.
pub var game = @first_diary.game()
var sitting = Sitting(@first_diary, @game)

pub var tool = Tool.patch

// This goes up whenever another game takes the place of the one on show.
pub var games_opened = 1

pub live job = @sitting.job
pub live seed = @sitting.seed
pub live marks = @sitting.marks
pub live plan = @sitting.plan
pub live shown = @sitting.shown
pub live diary = Diary.of(@job, @seed, @game, @marks, @plan)

// These are all that the proofs about the diary take for granted.
tested claim @game.pool == @job.pool(@seed)
tested claim every bend in @marks { is_bend_of(@game, bend) }

pub live can_act = not playback.is_draining and not @game.is_over()
pub live replay = replay_of(@shown)
pub live draining = if playback.is_draining { replay_of(@game.fills.size - 1) } else { none }

pub live shown_marks =
  @marks.filter(bend => bend.fill_number == @shown).sorted_by(bend => -bend.level)

pub live unmarked = bends_of(@shown).filter(bend => not @marks.has(bend))

// The game already knows how the latest fill ends, but these wait for it to be played back.
pub live outcome = if playback.is_draining { Outcome.searching } else { @game.outcome }
pub live lost = account.lost_so_far(@game, playback.progress)
pub live percent_lost = score.percent_of_water(@game.pool, @lost)
live evidence = chalk.gather(@game, @marks, playback.is_draining)

pub live has_guess = not @game.guesses.is_empty()
pub live explained = chalk.explained_lines(@evidence, @game.guesses)
pub live chalk_curve = chalk.curve(@evidence, @game.guesses, @shown)
pub live forecast = chalk.forecast(@game, @plan)
pub live can_patch_guesses = @can_act and not patching.spots_to_patch(@game, @evidence).is_empty()

// For each guess, this is the first fill that rules it out.
pub live ruled_out_by = @game.guesses.map(guess => chalk.ruled_out_by(@evidence, guess))

fn bends_of(fill_number: Int) -> List<Bend> {
  if @game.fills.get(fill_number) is some(fill) { bends_in(fill, fill_number) } else { [] }
}

fn replay_of(fill_number: Int) -> Replay? {
  fill = try @game.fills.get(fill_number)
  is_latest = fill_number == @game.fills.size - 1
  Replay { fill, progress: if is_latest { playback.progress } else { 1.0 } }
}

// Shows a diary's game in place of this one. A later game of the same pool keeps the tool.
pub fn open(saved: Diary) {
  if saved.job != @job or saved.seed != @seed { @tool = :patch }
  @game = saved.game()
  @sitting = Sitting(saved, @game)
  playback.finish()
  @games_opened += 1
}

pub fn plan_depth(depth: Depth) { @sitting.plan.depth = depth }

pub fn plan_bricks(bricks: Bricks) { @sitting.plan.tilt.bricks = bricks }

// Choosing a side of a flat pool would do nothing, so it also puts bricks there.
pub fn plan_side(side: Hour) {
  @sitting.plan.tilt.side = side
  if @plan.tilt.bricks == 0 { @sitting.plan.tilt.bricks = score.bricks_allowed(@game.pool) }
}

pub fn plan_telling_tilt() { @sitting.plan = Setup.brimming(@game.pool.telling_tilt) }

pub fn show(fill_number: Int) { @sitting.shown = fill_number }

pub fn mark(bend: Bend) { @sitting.marks.push(bend) }

pub fn erase_mark(bend: Bend) { @sitting.marks.retain(other => other != bend) }

pub fn pick_up(chosen: Tool) { @tool = chosen }

// These three are told which tool to use, since another can be chosen in the middle of a drag.
pub fn put_on(used: Tool, spot: Spot) -> Int? {
  if not @can_act { return none }
  match used {
    :patch => @game.stick_patch(spot)
    :chalk(size) => @game.chalk_guess(Hole { spot, size })
  }
}

pub fn move(used: Tool, piece: Int, spot: Spot) {
  if not @can_act { return }
  if used is :patch { @game.move_patch(piece, spot) } else { @game.move_guess(piece, spot) }
}

pub fn take_off(used: Tool, piece: Int) {
  if not @can_act { return }
  if used is :patch { @game.peel_patch(piece) } else { @game.rub_out_guess(piece) }
}

// Gives the number of patches that it stuck on.
pub fn patch_guesses() -> Int {
  if not @can_act { return 0 }
  patching.patch_guesses(edit @game, @evidence)
}

pub fn give_up() { @game.give_up() }

pub fn run_fill(setup: Setup) {
  if not @can_act { return }
  @game.run_fill(setup)
  @sitting.shown = @game.fills.size - 1
  playback.start(@game.fills[@shown])

  // The button that was pressed is now disabled, so the focus goes where it's needed next.
  Window.focus("graph")
  Window.scroll_into_view("logbook")
}

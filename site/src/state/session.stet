// What the player is doing now.
import ../rules/account
import ../rules/bends { Bend, bends_in }
import ../rules/chalk
import ../rules/diary { Diary, is_bend_of }
import ../rules/fill { Depth, Setup }
import ../rules/game { Game, Outcome }
import ../rules/jobs { Job, Seed }
import ../rules/patching
import ../rules/pool { Hole }
import ../rules/replay { Replay }
import ../rules/score
import ../rules/tilt { Bricks, Hour }
import ../rules/tool { Tool }
import ../rules/wall { Spot }
import ./diaries
import ./playback

var opening = diaries.of_linked_pool()
pub var job = @opening.job
pub var seed = @opening.seed
pub var game = @opening.game()

// These are the bends that the player has found, in all the fills.
pub var marks = @opening.marked_bends(@game)

// This is the number of the fill whose graph is showing.
pub var shown = max(0, @game.fills.size - 1)

// This is how the next test fill will be set up.
pub var plan = @opening.plan

pub var tool = Tool.patch

// This goes up whenever another game takes the place of the one on show.
pub var games_opened = 1

pub live can_act = not playback.is_draining and not @game.is_over()
pub live replay = replay_of(@shown)
pub live draining = if playback.is_draining { replay_of(@game.fills.size - 1) } else { none }
pub live patches_tried: List<Spot> = @game.runs.last()?.patches else []
pub live shown_marks = @marks.filter(bend => bend.fill == @shown).sorted_by(bend => -bend.level)
pub live unmarked = bends_of(@shown).filter(bend => not @marks.has(bend))

// The game already knows how the latest fill ends, but these wait for it to be played back.
pub live outcome = if playback.is_draining { Outcome.searching } else { @game.outcome }
pub live lost = account.lost_so_far(@game, playback.progress)
pub live percent_lost = score.percent_of_water(@game.pool, @lost)
live evidence = chalk.gather(@game, @marks, playback.is_draining)

pub live has_guess = not @game.guesses.is_empty()
pub live explained = chalk.explained_lines(@evidence, @game.guesses)
pub live chalk_curve = chalk.curve(@evidence, @game.guesses, @shown)
pub live forecast = chalk.forecast(@game, @plan)
pub live can_patch_guesses = @can_act and not patching.spots_to_patch(@game, @evidence).is_empty()

// For each guess, this is the first fill that rules it out.
pub live ruled_out_by = @game.guesses.map(guess => chalk.ruled_out_by(@evidence, guess))

fn bends_of(number: Int) -> List<Bend> {
  if @game.fills.get(number) is some(fill) { bends_in(fill, number) } else { [] }
}

fn replay_of(number: Int) -> Replay? {
  fill = try @game.fills.get(number)
  is_latest = number == @game.fills.size - 1
  Replay { fill, progress: if is_latest { playback.progress } else { 1.0 } }
}

pub live diary = Diary.of(@job, @seed, @game, @marks, @plan)

// These are all that the proofs about the diary take for granted.
tested claim @game.pool == @job.pool(@seed)
tested claim every bend in @marks { is_bend_of(@game, bend) }

pub fn open(latest: Diary) {
  if latest.job != @job or latest.seed != @seed { @tool = :patch }
  @job = latest.job
  @seed = latest.seed
  @game = latest.game()
  @marks = latest.marked_bends(@game)
  playback.finish()
  @shown = max(0, @game.fills.size - 1)
  @plan = latest.plan
  @games_opened += 1
}

pub fn plan_depth(depth: Depth) { @plan.depth = depth }

pub fn plan_bricks(bricks: Bricks) { @plan.tilt.bricks = bricks }

// Choosing a side of a flat pool would do nothing, so it also puts bricks there.
pub fn plan_side(side: Hour) {
  @plan.tilt.side = side
  if @plan.tilt.bricks == 0 { @plan.tilt.bricks = score.bricks_allowed(@game.pool) }
}

pub fn plan_telling_tilt() { @plan = Setup.brimming(@game.pool.telling_tilt) }

pub fn show(fill: Int) { @shown = fill }

pub fn mark(bend: Bend) { @marks.push(bend) }

pub fn erase_mark(bend: Bend) { @marks.retain(other => other != bend) }

pub fn pick_up(chosen: Tool) { @tool = chosen }

pub fn put_on(spot: Spot) -> Int? {
  if not @can_act { return none }
  match @tool {
    :patch => @game.stick_patch(spot)
    :chalk(size) => @game.chalk_guess(Hole { spot, size })
  }
}

pub fn move(used: Tool, piece: Int, spot: Spot) {
  if not @can_act { return }
  if used is :patch { @game.move_patch(piece, spot) } else { @game.move_guess(piece, spot) }
}

pub fn take_off(used: Tool, piece: Int) {
  if not @can_act { return }
  if used is :patch { @game.peel_patch(piece) } else { @game.rub_out_guess(piece) }
}

// Gives the number of patches that it stuck on.
pub fn patch_guesses() -> Int {
  if not @can_act { return 0 }
  patching.patch_guesses(edit @game, @evidence)
}

pub fn give_up() { @game.give_up() }

pub fn run_fill(setup: Setup) {
  if not @can_act { return }
  @game.run_fill(setup)
  @shown = @game.fills.size - 1
  playback.start(@game.fills[@shown])

  // The button that was pressed is now disabled, so the focus goes where it's needed next.
  Window.focus("graph")
  Window.scroll_into_view("logbook")
}

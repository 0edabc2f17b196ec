// The wall's cursor, which the pointer and the keys share, and what the wall says about it.
import ../../rules/tool { Tool }
import ../../rules/wall { Spot }
import ../../state/session
import ../../words

// The wall says this in place of what's under the cursor, until the player moves on.
type Notice = run_out | stuck_on(patches: Int)

pub var place: Spot? = none
var notice: Notice? = none

pub live lines_here =
  session.marks.filter(bend => @place is some(spot) and bend.passes_through(spot))

live tags_here = @lines_here.map(bend => "{bend.size}").join(", ")
pub live guess_here = if @place is some(spot) { session.game.guess_at(spot) } else { none }

pub live readout = match @notice {
  some(:run_out) if session.tool is :patch => "No patches left. Drag one here."
  some(:run_out) => "No chalk left. Drag a guess here."
  some(:stuck_on(patches)) => "Stuck on {patches.with_noun("patch", "patches")}."
  none => if @place is some(spot) { describe(spot) } else { "" }
}

fn describe(spot: Spot) -> Text {
  var text = words.spot(spot)
  if not @lines_here.is_empty() {
    text += " · {@lines_here.size.with_noun("line", "lines")}: {@tags_here}"
  }

  if @guess_here is some(guess) and session.ruled_out_by[guess] is some(fill_number) {
    text += " · ruled out by fill {fill_number + 1}"
  }

  text
}

pub fn move_to(spot: Spot) {
  if @place != spot { @notice = none }
  @place = spot
}

pub fn hide() { @place = none }

// Makes the session's move, and has the wall say so if there was no piece left.
pub fn put_on(tool: Tool, spot: Spot) -> Int? {
  piece = session.put_on(tool, spot)
  @notice = if session.can_act and piece is none { :run_out } else { none }
  piece
}

pub fn take_off(tool: Tool, piece: Int) {
  session.take_off(tool, piece)
  @notice = none
}

pub fn announce_patches(count: Int) { @notice = :stuck_on(count) }

pub fn clear_notice() { @notice = none }

task forget_notice {
  restart on session.tool, session.games_opened

  @notice = none
}

// The canvas of the unrolled wall, where patches and guesses are put on, dragged and removed.
import browser
import ../paint/guesses
import ../paint/pen { Pen, Point, at }
import ../paint/unrolled_wall { Frame }
import ../rules/bends { Bend }
import ../rules/chalk
import ../rules/tool { Tool }
import ../rules/wall { Spot, rim, spot_near, steps_around, steps_per_hour }
import ../state/session
import ../words
import ./keys
import ./measuring { canvas_size, in_window }

// A press that moves fewer pixels than this is a click.
const drag_threshold = 5.0

// This is a piece that a pointer is holding. `home` is where it was when it was pressed, and `tool`
// is what it was pressed with, since another can be chosen during a drag. `pressed_at` is in the
// window, so that a scroll doesn't turn a click into a drag.
data Grip {
  pointer: Int,
  tool: Tool,
  piece: Int,
  pressed_at: Point,
  home: Spot,
  is_new: Bool,
  has_moved: Bool = false,
}

// The wall says this in place of what's under the cursor, until the player moves on.
type Notice = run_out | stuck_on(patches: Int)

var cursor: Spot? = none
var grip: Grip? = none
var notice: Notice? = none

live size = canvas_size()
live frame = Frame(@size.extent)
live lines_here = session.marks.filter(bend => @cursor is some(spot) and bend.passes_through(spot))
live tags_here = @lines_here.map(bend => "{bend.size}").join(", ")
live unexplained = session.marks.filter(bend => not session.explained.has(bend))
live guess_here = if @cursor is some(spot) { session.game.guess_at(spot) } else { none }
live holes_shown = if session.outcome == :searching { [] } else { session.game.pool.holes }
live slates = guesses.lay_out(@frame, session.game.guesses, session.ruled_out_by, @holes_shown)

live readout = match @notice {
  some(:run_out) if session.tool is :patch => "No patches left. Drag one here."
  some(:run_out) => "No chalk left. Drag a guess here."
  some(:stuck_on(patches)) => "Stuck on {patches.with_noun("patch", "patches")}."
  none => if @cursor is some(spot) { describe(spot) } else { "" }
}

fn describe(spot: Spot) -> Text {
  var text = words.spot(spot)
  if not @lines_here.is_empty() {
    text += " · {@lines_here.size.with_noun("line", "lines")}: {@tags_here}"
  }

  if @guess_here is some(guess) and session.ruled_out_by[guess] is some(fill) {
    text += " · ruled out by fill {fill + 1}"
  }

  text
}

fn move_cursor(spot: Spot) {
  if @cursor != spot { @notice = none }
  @cursor = spot
}

// Another game can open while a pointer still holds one of the old one's pieces.
task drop_grip {
  restart on session.games_opened

  @grip = none
}

task forget_notice {
  restart on session.tool, session.games_opened

  @notice = none
}

fn put_on(tool: Tool, spot: Spot) -> Int? {
  piece = session.put_on(tool, spot)
  @notice = if session.can_act and piece is none { :run_out } else { none }
  piece
}

fn take_off(tool: Tool, piece: Int) {
  session.take_off(tool, piece)
  @notice = none
}

pub fn announce_patches(count: Int) { @notice = :stuck_on(count) }

fn begin_press(event: PointerEvent) {
  if event.button != 0 or @grip is not none { return }
  spot = @frame.spot_at(at(event.x, event.y))
  move_cursor(spot)
  if not session.can_act { return }
  found = session.tool.piece_at(session.game, spot)
  piece = found else put_on(session.tool, spot) else return
  home = session.tool.spot_of(session.game, piece)
  @grip = Grip {
    pointer: event.id,
    tool: session.tool,
    piece,
    pressed_at: in_window(browser.event_of(event.handle)),
    home,
    is_new: found is none,
  }
}

fn drag(event: PointerEvent) {
  point = at(event.x, event.y)
  move_cursor(@frame.spot_at(point))
  held = @grip else return
  if held.pointer != event.id { return }
  if not held.has_moved
      and in_window(browser.event_of(event.handle)).distance_to(held.pressed_at) < drag_threshold {
    return
  }

  session.move(held.tool, held.piece, @frame.spot_at(point))
  @grip = Grip { ..held, has_moved: true }
}

// Gives the piece that this pointer held, if any.
fn take_grip(event: PointerEvent) -> Grip? {
  if @grip?.pointer == event.id { @grip.take() } else { none }
}

// A click on a piece that was already there takes it off.
fn end_press(event: PointerEvent) {
  held = take_grip(event) else return
  if not held.is_new and not held.has_moved { take_off(held.tool, held.piece) }
}

// The browser has interrupted the press, so what it did is undone.
fn cancel_press(event: PointerEvent) {
  held = take_grip(event) else return
  if held.is_new {
    take_off(held.tool, held.piece)
  } else {
    session.move(held.tool, held.piece, held.home)
  }
}

fn handle_key(event: KeyEvent) {
  if keys.is_for_browser(event) or @grip is not none { return }
  spot = @cursor else spot_near(steps_around / 2, rim / 2)
  (around, up) = if event.shift { (steps_per_hour, 50) } else { (1, 10) }
  match event.key {
    "ArrowLeft" => move_cursor(spot_near(spot.bearing - around, spot.height))
    "ArrowRight" => move_cursor(spot_near(spot.bearing + around, spot.height))
    "ArrowUp" => move_cursor(spot_near(spot.bearing, spot.height + up))
    "ArrowDown" => move_cursor(spot_near(spot.bearing, spot.height - up))
    "Enter" | " " => if not event.repeat { put_on_or_take_off(spot) }
    else => return
  }

  keys.keep_from_browser(event)
}

fn put_on_or_take_off(spot: Spot) {
  if session.tool.piece_at(session.game, spot) is some(piece) {
    take_off(session.tool, piece)
  } else {
    _ = put_on(session.tool, spot)
  }
}

task repaint {
  run while @size.extent.width > 0.0
  restart on @size.extent,
    @cursor,
    session.marks,
    session.tool,
    session.game.patches,
    session.explained,
    @slates,
    session.plan,
    session.can_act,
    session.outcome

  if Pen.on(canvas(), @size.extent.width) is some(pen) {
    unrolled_wall.draw(pen, @frame)
    @frame.clip(pen, () => draw_on_wall(pen))

    // These aren't clipped, so that a guess at the map's edge still shows all of its size.
    guesses.draw(pen, @slates)
  }
}

fn is_faded(bend: Bend) -> Bool {
  is_unsuited = session.tool is :chalk(hole_size) and not chalk.suits(bend, hole_size)
  is_unsuited or session.explained.has(bend)
}

fn draw_on_wall(pen: Pen) {
  if session.can_act {
    unrolled_wall.draw_plan(pen, @frame, session.plan)
    if session.marks.size < 2 { unrolled_wall.label_plan(pen, @frame) }
  }

  for bend in session.marks {
    unrolled_wall.draw_waterline(pen, @frame, bend, @lines_here.has(bend), is_faded(bend))
  }

  chalked = @slates.flat_map(slate => slate.places())
  unrolled_wall.draw_tags(pen, @frame, @unexplained, chalked, bend => is_faded(bend))
  for patch in session.game.patches { unrolled_wall.draw_patch(pen, @frame, patch) }
  for hole in @holes_shown {
    unrolled_wall.draw_hole(pen, @frame, hole.spot, session.game.is_patched(hole))
  }

  if @cursor is some(spot) {
    unrolled_wall.draw_cursor(pen, @frame, spot, @guess_here is not none)
  }
}

pub fn focus() { Window.focus("wall") }

pub fn canvas() -> HTMLCanvasElement { document.element("canvas#wall") }

pub view WallMap() {
  live deed = if session.tool is :patch {
    "sticks on a patch or peels it off"
  } else {
    "chalks a guess or rubs it out"
  }

  <div class="plot">
    <canvas
      id="wall"
      role="application"
      tabindex="0"
      aria-label="The wall, unrolled. The arrow keys move over it, and Enter {@deed}."
      on.pointerdown={begin_press(event)}
      on.pointermove={drag(event)}
      on.pointerup={end_press(event)}
      on.pointercancel={cancel_press(event)}
      on.pointerleave={@cursor = none}
      on.keydown={handle_key(event)}
      on.blur={@notice = none}
      on.mount={@size.watch(element)}
    ></canvas>
    <p class="readout" aria-live="polite">{@readout}</p>
  </div>
}

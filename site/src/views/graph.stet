// The canvas that has the graph on it, where the player looks for bends and marks them.
import browser
import ../paint/curve
import ../paint/graph_frame { Frame }
import ../paint/inks
import ../paint/pen { Pen, at }
import ../rules/fill { Reading }
import ../rules/wall { rim }
import ../state/playback
import ../state/session
import ../words
import ./keys
import ./measuring { canvas_size }

// A bend is marked if the cursor is within this many pixels of it.
const marking_reach = 16.0

var cursor_level: Int? = none
var has_missed = false

live size = canvas_size()

live frame = if session.replay is some(replay) {
  Frame(@size.extent, replay)
} else {
  Frame.blank(@size.extent)
}

live cursor = reading_at(@cursor_level)

live readout = match @cursor {
  some(_) if @has_missed => "There’s no new bend here."
  some(reading) => "{words.centimeters(reading.level)}, leaking {reading.flow} L/h"
  none => ""
}

fn reading_at(level: Int?) -> Reading? {
  if playback.is_draining { return none }
  (try session.replay).fill.reading_at(try level)
}

fn move_cursor(level: Int?) {
  @cursor_level = level
  @has_missed = false
}

task forget_cursor {
  restart on session.shown, session.game.fills.size

  move_cursor(none)
}

fn follow_pointer(event: PointerEvent) {
  replay = session.replay else return
  pointer = at(event.x, event.y)
  nearest = replay.fill.readings.min_by(reading => @frame.point_of(reading).distance_to(pointer))
  move_cursor(nearest.map(reading => Int(reading.level)))
}

fn step_cursor(millimeters: Int) {
  replay = session.replay else return
  first = replay.fill.setup.first_level()
  move_cursor(((@cursor_level else first) + millimeters).clamp(replay.fill.last().level, first))
}

fn handle_key(event: KeyEvent) {
  if keys.is_for_browser(event) { return }
  step = if event.shift { 10 } else { 1 }
  match event.key {
    "ArrowUp" | "ArrowLeft" => step_cursor(step)
    "ArrowDown" | "ArrowRight" => step_cursor(-step)
    "Enter" | " " => if not event.repeat { mark_at_cursor() }
    else => return
  }

  keys.keep_from_browser(event)
}

fn pixels_from(reading: Reading, level: Int) -> F64 {
  other = reading_at(level) else panic("a bend is on its own fill's curve")
  @frame.point_of(reading).distance_to(@frame.point_of(other))
}

// Marked bends are passed over, so that two which almost touch can be marked one after the other.
fn mark_at_cursor() {
  reading = @cursor else return
  nearest = session.unmarked.min_by(bend => pixels_from(reading, bend.level))
  if nearest is some(bend) and pixels_from(reading, bend.level) <= marking_reach {
    session.mark(bend)
    move_cursor(bend.level)
  } else {
    @has_missed = true
  }
}

fn skip() {
  playback.finish()
  Window.focus("graph")
}

task repaint {
  run while @size.extent.width > 0.0
  restart on @size.extent,
    @cursor,
    session.replay,
    session.shown,
    session.shown_marks,
    session.chalk_curve

  if Pen.on(document.element("canvas#graph"), @size.extent.width) is some(pen) { draw(pen) }
}

fn draw(pen: Pen) {
  curve.draw_axes(pen, @frame)
  replay = session.replay else return
  color = inks.of_fill(session.shown)
  curve.draw(pen, @frame, replay, color)
  if session.chalk_curve is some(fill) { curve.draw_chalked(pen, @frame, fill) }
  for bend in session.shown_marks {
    if replay.fill.reading_at(bend.level) is some(reading) {
      curve.draw_mark(pen, @frame, reading, color)
    }
  }

  if @cursor is some(reading) { curve.draw_straightedge(pen, @frame, replay.fill, reading) }
}

pub view Graph() {
  <div class="plot">
    <canvas
      id="graph"
      role="slider"
      aria-orientation="vertical"
      aria-valuemin="0"
      aria-valuemax={rim}
      aria-valuenow={@cursor_level else rim}
      tabindex="0"
      aria-label="The water level against time. The arrow keys follow the curve, and Enter marks a bend."
      on.pointermove={follow_pointer(event)}
      on.pointerleave={move_cursor(none)}
      on.click={
        follow_pointer(event)
        mark_at_cursor()
      }
      on.keydown={handle_key(event)}
      on.mount={@size.watch(element)}
    ></canvas>
    if session.chalk_curve is not none { <p class="legend">"By your chalk"</p> }
    <p class="readout" aria-live="polite">{@readout}</p>
    if playback.is_draining {
      <button class="small skip" on.click={skip()}>"Skip to the end"</button>
    } else if session.replay is none {
      <p class="blank">"Run a test fill, and the water level is plotted here."</p>
    }
  </div>
}

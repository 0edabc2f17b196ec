// The canvas that shows the wall unrolled, where patches are stuck on, dragged and peeled off.
import browser
import ../paint/pen { Extent, Pen, Point, at }
import ../paint/unrolled_wall { Frame }
import ../rules/wall { Spot, rim, spot_near, steps_around, steps_per_hour }
import ../session
import ../words
import ./keys

// A press that moves fewer pixels than this is a click.
const drag_threshold = 5.0

// This is a patch that a pointer is holding. `home` is where it was when it was pressed.
data Grip {
  pointer: Int,
  patch: Int,
  pressed_at: Point,
  home: Spot,
  is_new: Bool,
  has_moved: Bool = false,
}

var size = Extent {}
var cursor: Spot? = none
var grip: Grip? = none
var has_run_out = false

live frame = Frame(@size)
live lines_here = session.marks.filter(bend => @cursor is some(spot) and bend.passes_through(spot))
live tags_here = @lines_here.map(bend => "{bend.size}").join(", ")

live readout = match @cursor {
  _ if @has_run_out => "No patches left. Drag one here."
  some(spot) if @lines_here.is_empty() => words.spot(spot)
  some(spot) => "{words.spot(spot)} · {@lines_here.size.with_noun("line", "lines")}: {@tags_here}"
  none => ""
}

fn move_cursor(spot: Spot) {
  if @cursor != spot { @has_run_out = false }
  @cursor = spot
}

// A new pool can start while a pointer still holds one of the old pool's patches.
task drop_grip {
  restart on session.job, session.seed

  @grip = none
}

fn stick_patch(spot: Spot) -> Int? {
  @has_run_out = session.can_act and session.game.spare_patches == 0
  session.stick_patch(spot)
}

fn take_hold(event: PointerEvent) {
  if event.button != 0 or @grip is not none { return }
  pressed_at = at(event.x, event.y)
  spot = @frame.spot_at(pressed_at)
  move_cursor(spot)
  found = session.game.patch_at(spot)
  patch = found else stick_patch(spot) else return
  home = session.game.patches[patch]
  @grip = Grip { pointer: event.id, patch, pressed_at, home, is_new: found is none }
}

fn drag(event: PointerEvent) {
  point = at(event.x, event.y)
  move_cursor(@frame.spot_at(point))
  held = @grip else return
  if held.pointer != event.id { return }
  if not held.has_moved and point.distance_to(held.pressed_at) < drag_threshold { return }
  session.move_patch(held.patch, @frame.spot_at(point))
  @grip = Grip { ..held, has_moved: true }
}

fn release(event: PointerEvent) -> Grip? {
  if @grip?.pointer == event.id { @grip.take() } else { none }
}

fn let_go(event: PointerEvent) {
  held = release(event) else return
  if not held.is_new and not held.has_moved { session.peel_patch(held.patch) }
}

fn put_back(event: PointerEvent) {
  held = release(event) else return
  if held.is_new {
    session.peel_patch(held.patch)
  } else {
    session.move_patch(held.patch, held.home)
  }
}

fn press(event: KeyEvent) {
  if keys.is_for_browser(event) or @grip is not none { return }
  spot = @cursor else spot_near(steps_around / 2, rim / 2)
  (around, up) = if event.shift { (steps_per_hour, 50) } else { (1, 10) }
  match event.key {
    "ArrowLeft" => move_cursor(spot_near(spot.bearing - around, spot.height))
    "ArrowRight" => move_cursor(spot_near(spot.bearing + around, spot.height))
    "ArrowUp" => move_cursor(spot_near(spot.bearing, spot.height + up))
    "ArrowDown" => move_cursor(spot_near(spot.bearing, spot.height - up))
    "Enter" | " " => if not event.repeat { stick_or_peel(spot) }
    else => return
  }

  keys.keep_from_browser(event)
}

fn stick_or_peel(spot: Spot) {
  if session.game.patch_at(spot) is some(patch) {
    session.peel_patch(patch)
  } else {
    _ = stick_patch(spot)
  }
}

fn watch_size(canvas: HTMLCanvasElement) {
  ResizeObserver(_ => @size = Extent.of_canvas(canvas)).observe(canvas)
}

task repaint {
  run while @size.width > 0.0
  restart on @size,
    @cursor,
    session.marks,
    session.game.patches,
    session.plan,
    session.can_act,
    session.outcome

  if Pen.on(document.element("canvas#wall"), @size.width) is some(pen) {
    unrolled_wall.draw(pen, @frame)
    @frame.clip(pen, () => draw_on_wall(pen))
  }
}

fn draw_on_wall(pen: Pen) {
  if session.can_act {
    unrolled_wall.draw_plan(pen, @frame, session.plan)
    if session.marks.size < 2 { unrolled_wall.label_plan(pen, @frame) }
  }

  for bend in session.marks {
    unrolled_wall.draw_waterline(pen, @frame, bend, @lines_here.has(bend))
  }

  unrolled_wall.draw_tags(pen, @frame, session.marks)
  for patch in session.game.patches { unrolled_wall.draw_patch(pen, @frame, patch) }
  if session.outcome != :searching {
    for hole in session.game.pool.holes {
      unrolled_wall.draw_hole(pen, @frame, hole.spot, session.game.is_patched(hole))
    }
  }

  if @cursor is some(spot) { unrolled_wall.draw_cursor(pen, @frame, spot) }
}

pub view WallMap() {
  <div class="plot">
    <canvas
      id="wall"
      role="application"
      tabindex="0"
      aria-label="The wall, unrolled. The arrow keys move over it, and Enter sticks on a patch or peels it off."
      on.pointerdown={take_hold(event)}
      on.pointermove={drag(event)}
      on.pointerup={let_go(event)}
      on.pointercancel={put_back(event)}
      on.pointerleave={@cursor = none}
      on.keydown={press(event)}
      on.blur={@has_run_out = false}
      on.mount={watch_size(element)}
    ></canvas>
    <p class="readout" aria-live="polite">{@readout}</p>
  </div>
}

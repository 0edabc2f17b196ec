// What's painted on the wall's canvas, and when it's painted again.
import browser
import ../../paint/guesses
import ../../paint/pen { Pen }
import ../../paint/unrolled_wall { Frame }
import ../../rules/bends { Bend }
import ../../rules/chalk
import ../../state/session
import ../measuring { canvas_size }
import ./cursor

live size = canvas_size()
pub live frame = Frame(@size.extent)
live unexplained = session.marks.filter(bend => not session.explained.has(bend))
live holes_shown = if session.outcome == :searching { [] } else { session.game.pool.holes }
live slates = guesses.lay_out(@frame, session.game.guesses, session.ruled_out_by, @holes_shown)

pub fn fit_to(element: HTMLCanvasElement) { @size.watch(element) }

pub fn canvas() -> HTMLCanvasElement { document.element("canvas#wall") }

task repaint {
  run while @size.extent.width > 0.0
  restart on @size.extent,
    cursor.place,
    session.marks,
    session.tool,
    session.game.patches,
    session.explained,
    @slates,
    session.plan,
    session.can_act,
    session.outcome

  if Pen.on(canvas(), @size.extent.width) is some(pen) {
    unrolled_wall.draw(pen, @frame)
    @frame.clip(pen, () => draw_on_wall(pen))

    // These aren't clipped, so that a guess at the map's edge still shows all of its size.
    guesses.draw(pen, @slates)
  }
}

fn is_faded(bend: Bend) -> Bool {
  is_unsuited = session.tool is :chalk(hole_size) and not chalk.suits(bend, hole_size)
  is_unsuited or session.explained.has(bend)
}

fn draw_on_wall(pen: Pen) {
  if session.can_act {
    unrolled_wall.draw_plan(pen, @frame, session.plan)
    if session.marks.size < 2 { unrolled_wall.label_plan(pen, @frame) }
  }

  for bend in session.marks {
    unrolled_wall.draw_waterline(pen, @frame, bend, cursor.lines_here.has(bend), is_faded(bend))
  }

  chalked = @slates.flat_map(slate => slate.places())
  unrolled_wall.draw_tags(pen, @frame, @unexplained, chalked, bend => is_faded(bend))
  for patch in session.game.patches { unrolled_wall.draw_patch(pen, @frame, patch) }
  for hole in @holes_shown {
    unrolled_wall.draw_hole(pen, @frame, hole.spot, session.game.is_patched(hole))
  }

  if cursor.place is some(spot) {
    unrolled_wall.draw_cursor(pen, @frame, spot, cursor.guess_here is not none)
  }
}

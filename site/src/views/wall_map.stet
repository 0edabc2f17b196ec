// The canvas that shows the wall unrolled, with a waterline for each bend that's been marked.
import browser
import ../paint/pen { Extent, Pen }
import ../paint/unrolled_wall { Frame }
import ../session

var size = Extent {}

live frame = Frame(@size)

fn watch_size(canvas: HTMLCanvasElement) {
  ResizeObserver(_ => @size = Extent.of_canvas(canvas)).observe(canvas)
}

task repaint {
  run while @size.width > 0.0
  restart on @size, session.marks, session.plan, session.can_act

  if Pen.on(document.element("canvas#wall"), @size.width) is some(pen) {
    unrolled_wall.draw(pen, @frame)
    @frame.clip(pen, () => draw_on_wall(pen))
  }
}

fn draw_on_wall(pen: Pen) {
  if session.can_act { unrolled_wall.draw_plan(pen, @frame, session.plan) }
  for bend in session.marks { unrolled_wall.draw_waterline(pen, @frame, bend) }
  for bend in session.marks { unrolled_wall.draw_tag(pen, @frame, bend) }
}

pub view WallMap() {
  <div class="plot">
    <canvas
      id="wall"
      role="img"
      aria-label="The wall, unrolled"
      on.mount={watch_size(element)}
    ></canvas>
  </div>
}

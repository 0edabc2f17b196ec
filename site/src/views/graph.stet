// The canvas that has the graph on it.
import browser
import ../paint/curve
import ../paint/graph_frame { Frame }
import ../paint/inks
import ../paint/pen { Extent, Pen }
import ../session

var size = Extent {}

fn watch_size(canvas: HTMLCanvasElement) {
  ResizeObserver(_ => @size = Extent.of_canvas(canvas)).observe(canvas)
}

task repaint {
  run while @size.width > 0.0
  restart on @size, session.replay, session.shown

  canvas = document.element("canvas#graph")
  if Pen.on(canvas, @size.width) is some(pen) { draw(pen) }
}

fn draw(pen: Pen) {
  replay = session.replay else {
    curve.draw_axes(pen, Frame.blank(@size))
    return
  }

  frame = Frame(@size, replay)
  color = inks.of_fill(session.shown)
  curve.draw_axes(pen, frame)
  curve.draw(pen, frame, replay, color)
}

pub view Graph() {
  <div class="plot">
    <canvas
      id="graph"
      role="img"
      aria-label="The water level against time"
      on.mount={watch_size(element)}
    ></canvas>
    if session.is_draining {
      <button class="small skip" on.click={session.finish_draining()}>"Skip to the end"</button>
    } else if session.replay is none {
      <p class="blank">"Run a test fill, and the water level is plotted here."</p>
    }
  </div>
}

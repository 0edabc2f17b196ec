// The moving picture of the building.
import browser
import ../paint/paddling_pool { Pose }
import ../paint/pen { Pen, at }
import ../paint/rooftop
import ../session
import ../words

const easing_ms = 110.0

live tilt = session.draining?.fill.setup.tilt else session.plan.tilt
live level = session.draining?.now().level else session.plan.first_level()

fn animate(canvas: HTMLCanvasElement) {
  var pose = Pose(@tilt, @level), last_frame = 0.0
  loop {
    now = await Window.next_frame()
    is_still = Window.matches_media("(prefers-reduced-motion: reduce)")
    share = if is_still { 1.0 } else { 1.0 - ((last_frame - now) / easing_ms).exp() }
    pose = pose.toward(Pose(@tilt, @level), share)
    last_frame = now
    pen = Pen.on(canvas, rooftop.width) else return
    draw(pen, pose, if is_still { 0.0 } else { now / 1000.0 })
  }
}

fn draw(pen: Pen, pose: Pose, seconds: F64) {
  rooftop.draw(pen, seconds)
  paddling_pool.draw(pen, pose, @tilt, session.game.patches, not session.is_draining, seconds)
}

fn move_bricks(event: PointerEvent) {
  scale = rooftop.width / event.width
  if Pose(@tilt, @level).hour_near(at(event.x * scale, event.y * scale)) is some(hour) {
    session.plan_side(hour)
  }
}

pub view Scene() {
  <div class="scene">
    <canvas
      id="scene"
      role="img"
      aria-label="The pool on the roof: {words.tilt(@tilt)}"
      on.click={move_bricks(event)}
      on.mount={await animate(element)}
    ></canvas>
  </div>
}

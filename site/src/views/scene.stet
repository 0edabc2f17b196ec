// The moving picture of the building.
import browser
import ../neighbor
import ../paint/downstairs { Room }
import ../paint/fireworks
import ../paint/paddling_pool { Pose }
import ../paint/pen { Pen, at }
import ../paint/rooftop
import ../rules/fill { Setup }
import ../state/playback
import ../state/session
import ../words

const easing_ms = 110.0

live is_sealed = session.outcome == :sealed
live resting = if @is_sealed { Setup {} } else { session.plan }
live tilt = session.draining?.fill.setup.tilt else @resting.tilt
live level = session.draining?.now().level else @resting.first_level()
live flood = if @is_sealed { 0.0 } else { F64(session.percent_lost) / 100.0 }

// Between fills, the wet ceiling still drips a little.
live flow = session.draining?.now().flow else if @is_sealed { 0 } else { 1 }

fn animate(canvas: HTMLCanvasElement) {
  var pose = Pose(@tilt, @level), eased_flood = @flood, last_frame = 0.0
  loop {
    now = await Window.next_frame()
    is_still = Window.matches_media("(prefers-reduced-motion: reduce)")
    share = if is_still { 1.0 } else { 1.0 - ((last_frame - now) / easing_ms).exp() }
    pose = pose.toward(Pose(@tilt, @level), share)
    eased_flood += (@flood - eased_flood) * share
    last_frame = now
    pen = Pen.on(canvas, rooftop.width) else return
    draw(pen, pose, eased_flood, if is_still { 0.0 } else { now / 1000.0 })
  }
}

fn draw(pen: Pen, pose: Pose, eased_flood: F64, seconds: F64) {
  is_planned = not playback.is_draining and not @is_sealed
  rooftop.draw(pen, seconds)
  if @is_sealed { fireworks.draw(pen, seconds) }
  if playback.is_draining and @flow > 0 { paddling_pool.draw_puddle(pen, seconds) }
  paddling_pool.draw(pen, pose, @tilt, session.game.patches, is_planned, seconds)
  downstairs.draw(pen, Room { flood: eased_flood, flow: @flow, is_content: @is_sealed }, seconds)
}

fn move_bricks(event: PointerEvent) {
  if not session.can_act { return }
  scale = rooftop.width / event.width
  if Pose(@tilt, @level).hour_near(at(event.x * scale, event.y * scale)) is some(hour) {
    session.plan_side(hour)
  }
}

pub view Scene() {
  live mood = neighbor.mood(session.outcome, session.percent_lost)

  // A click here is only a shortcut for the Side slider.
  <div class="scene" role="presentation" on.click={move_bricks(event)}>
    <canvas
      id="scene"
      role="img"
      aria-label="The pool on the roof: {words.tilt(@tilt)}"
      on.mount={await animate(element)}
    ></canvas>
    <p class="remark">{neighbor.remark(@mood, session.job)}</p>
  </div>
}

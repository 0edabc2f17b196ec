// The advice on what to do next, beside the meters.
import browser
import ../advice { Stage }
import ../state/playback
import ../state/session
import ./meters { Meters }

// On a phone the advice sticks to the top, and in a large font it can reach the window's middle.
pub fn reaches_down_to(element: Element) -> Bool {
  box = document.element("div.briefing").get_bounding_client_rect()
  box.bottom > element.get_bounding_client_rect().top
}

pub view Briefing() {
  live stage = if playback.is_draining {
    Stage.draining
  } else {
    advice.stage(session.game, session.marks, session.patches_tried)
  }

  <div class="briefing">
    <div class="roomy">
      <p class="advice" role="status">{advice.words(@stage, session.job, session.tool)}</p>
      for other in Stage.all {
        <p class="room" data-for={advice.words(other, session.job, :patch)}></p>
        <p class="room" data-for={advice.words(other, session.job, :chalk(:small))}></p>
      }
    </div>
    <Meters/>
  </div>
}

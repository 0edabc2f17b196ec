// The advice on what to do next, beside the meters.
import ../advice { Stage }
import ../session
import ./meters { Meters }

pub view Briefing() {
  live stage = if session.is_draining {
    Stage.draining
  } else {
    advice.stage(session.game, session.marks, session.patches_tried)
  }

  <div class="briefing">
    <p class="advice" role="status">{advice.words(@stage, session.job, session.tool)}</p>
    <Meters/>
  </div>
}

// The advice on what to do next, beside the meters.
import ../advice { Stage }
import ../state/playback
import ../state/session
import ./meters { Meters }

pub view Briefing() {
  live stage = if playback.is_draining {
    Stage.draining
  } else {
    advice.stage(session.game, session.marks, session.patches_tried)
  }

  <div class="briefing">
    <div class="roomy">
      <p class="advice" role="status">{advice.words(@stage, session.job, session.tool)}</p>
      for other in Stage.all {
        <p class="room" data-for={advice.words(other, session.job, :patch)}></p>
        <p class="room" data-for={advice.words(other, session.job, :chalk(:small))}></p>
      }
    </div>
    <Meters/>
  </div>
}

// The advice on what to do next, beside the meters.
import browser
import ../advice
import ../state/playback
import ../state/session
import ./meters { Meters }
import ./room { RoomFor }

// On a phone the advice sticks to the top, and in a large font it can reach the window's middle.
pub fn reaches_down_to(element: Element) -> Bool {
  box = document.element("div.briefing").get_bounding_client_rect()
  box.bottom > element.get_bounding_client_rect().top
}

pub view Briefing() {
  live stage = advice.stage(session.game, session.marks, playback.is_draining)

  <div class="briefing">
    <div class="roomy">
      <p class="advice" role="status">{advice.words(@stage, session.job, session.tool)}</p>
      // The advice has room for its longest words, so that changing them doesn't move the map.
      for i, words in advice.all_words(session.job) key i { <RoomFor words={words}/> }
    </div>
    <Meters/>
  </div>
}

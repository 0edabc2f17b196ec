import site
import widgets/dialog
import widgets/tooltips
import ./rules/game { Game }
import ./state/navigation
import ./state/session
import ./views/briefing { Briefing }
import ./views/controls { Controls }
import ./views/double_press
import ./views/ending { Ending }
import ./views/help { Help }
import ./views/job_picker { JobPicker }
import ./views/logbook { Logbook }
import ./views/repairs { Repairs }
import ./views/scene { Scene }

const config = site.Config { base: "./" }

// A game that's under way is replaced only if the player agrees.
claim before navigation.wipe_and_draw_pool(_) {
  dialog.confirm returned true or Game.is_under_way returned false
}

view Page() {
  <div class="page light" on.mount={double_press.listen()}>
    <header class="masthead">
      <h1>"The Leaking Rooftop Pool"</h1>
      <JobPicker/>
      <Help/>
    </header>
    <main>
      <div class="roof">
        <Scene/>
        if session.outcome == :searching { <Controls/> } else { <Ending/> }
      </div>
      <div class="desk">
        <Briefing/>
        <Logbook/>
        <Repairs/>
      </div>
    </main>
    <dialog.ConfirmDialog/>
    <tooltips.Tooltips/>
  </div>
}

import site
import widgets/dialog
import widgets/tooltips
import ./session
import ./views/briefing { Briefing }
import ./views/controls { Controls }
import ./views/ending { Ending }
import ./views/help { Help }
import ./views/job_picker { JobPicker }
import ./views/logbook { Logbook }
import ./views/repairs { Repairs }
import ./views/scene { Scene }

const config = site.Config { base: "./" }

view Page() {
  <div class="page light">
    <header class="masthead">
      <h1>"The Leaking Rooftop Pool"</h1>
      <JobPicker/>
      <Help/>
    </header>
    <main>
      <div class="roof">
        <Scene/>
        if session.outcome == :searching { <Controls/> } else { <Ending/> }
      </div>
      <div class="desk">
        <Briefing/>
        <Logbook/>
        <Repairs/>
      </div>
    </main>
    <dialog.ConfirmDialog/>
    <tooltips.Tooltips/>
  </div>
}

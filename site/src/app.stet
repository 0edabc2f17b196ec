import site
import widgets/dialog
import ./session
import ./views/controls { Controls }
import ./views/ending { Ending }
import ./views/job_picker { JobPicker }
import ./views/logbook { Logbook }
import ./views/meters { Meters }
import ./views/repairs { Repairs }
import ./views/scene { Scene }

const config = site.Config { base: "./" }

view Page() {
  <div class="page light">
    <header class="masthead">
      <h1>"The Leaking Rooftop Pool"</h1>
      <JobPicker/>
    </header>
    <main>
      <div class="roof">
        <Scene/>
        if session.outcome == :searching { <Controls/> } else { <Ending/> }
      </div>
      <div class="desk">
        <div class="briefing"><Meters/></div>
        <Logbook/>
        <Repairs/>
      </div>
    </main>
    <dialog.ConfirmDialog/>
  </div>
}

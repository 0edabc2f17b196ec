import site
import ./views/controls { Controls }
import ./views/logbook { Logbook }
import ./views/meters { Meters }
import ./views/repairs { Repairs }
import ./views/scene { Scene }

const config = site.Config { base: "./" }

view Page() {
  <div class="page light">
    <header class="masthead">
      <h1>"The Leaking Rooftop Pool"</h1>
    </header>
    <main>
      <div class="roof">
        <Scene/>
        <Controls/>
      </div>
      <div class="desk">
        <div class="briefing"><Meters/></div>
        <Logbook/>
        <Repairs/>
      </div>
    </main>
  </div>
}

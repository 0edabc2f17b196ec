// The record of each fill: its graph, and where its water went.
import icons { Icon }
import widgets/tabs
import ../paint/inks
import ../rules/account { Account }
import ../rules/replay { Replay }
import ../state/session
import ../words
import ./graph { Graph }

pub view Logbook() {
  <section id="logbook" class="sheet logbook">
    <header>
      <h2><span class="step">"2"</span>"Read the bends"</h2>
      if not session.game.fills.is_empty() { <FillTabs/> }
    </header>
    <tabs.Panel id="fills" class="entry">
      <Graph/>
      if session.replay is some(replay) {
        <aside>
          <WaterAccount replay={replay}/>
          if replay.progress == 1.0 and replay.now().leaked > 0 { <Marks/> }
        </aside>
      }
    </tabs.Panel>
  </section>
}

view FillTabs() {
  live fill_numbers = List.filled_by(session.game.fills.size, fill_number => fill_number)

  <tabs.Tabs
    id="fills"
    aria-label="Fills"
    items={@fill_numbers}
    selected={session.shown}
    on.select={session.show(value)}
  >
    view label(fill_number) {
      <span class="swatch" style.background-color={inks.of_fill(fill_number)}></span>
      "Fill {fill_number + 1}"
    }
  </tabs.Tabs>
}

view WaterAccount(replay: Replay) {
  live setup = replay.fill.setup
  live water = Account(replay)

  <h3>"{words.centimeters(@setup.depth)}, {words.tilt(@setup.tilt)}"</h3>
  <dl class="account">
    <div><dt>"Poured in"</dt><dd>{words.liters(@water.poured)}</dd></div>
    <div><dt>"Over the rim"</dt><dd>{words.liters(@water.spilled)}</dd></div>
    <div><dt>"Through holes"</dt><dd>{words.liters(@water.leaked)}</dd></div>
    <div><dt>"Left in the pool"</dt><dd>{words.liters(@water.left)}</dd></div>
  </dl>
}

view Marks() {
  live unmarked = session.unmarked.sum(bend => bend.size)

  <p class="unmarked" class.done={@unmarked == 0}>
    if @unmarked == 0 { "Every bend is marked" } else { "{@unmarked} L/h still to mark" }
  </p>
  <div class="marks" tabindex="-1">
    for bend in session.shown_marks key bend.level {
      <button
        class="small"
        aria-label="Erase the mark at {words.centimeters(bend.level)}"
        on.click={session.erase_mark(bend)}
      >
        {words.centimeters(bend.level)}<Icon name={icons.x}/>
      </button>
    }
  </div>
}

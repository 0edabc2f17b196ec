// The controls that set up a test fill.
import icons { Icon }
import ../rules/fill { least_depth }
import ../rules/tilt { most_bricks }
import ../rules/wall { rim }
import ../state/session
import ../words
import ./room { RoomFor }

// No fill loses more liters than a full pool holds.
const widest_loss = 400

pub view Controls() {
  live plan = session.plan

  <fieldset class="sheet controls" aria-label="Fill and tilt" disabled={not session.can_act}>
    <header>
      <h2><span class="step">"1"</span>"Fill and tilt"</h2>
      if session.job.holes > 1 {
        <button
          class="ghost small"
          data-tip="Sets up a fill in which every hole’s bend is separate"
          on.click={session.plan_telling_tilt()}
        >
          <Icon name={icons.lightbulb}/>"Suggest a tilt"
        </button>
      }
    </header>
    <div class="setting">
      <label for="depth">"Depth"</label>
      <input
        id="depth"
        type="range"
        min={least_depth}
        max={rim}
        step="10"
        aria-valuetext={words.centimeters(@plan.depth)}
        value={@plan.depth}
        on.input={session.plan_depth(value)}
      />
      <span>{words.centimeters(@plan.depth)}</span>
    </div>
    <div class="setting">
      <span id="bricks">"Prop"</span>
      <div class="segmented" role="group" aria-labelledby="bricks">
        for bricks in 0..=most_bricks {
          <button aria-pressed={bricks == @plan.tilt.bricks} on.click={session.plan_bricks(bricks)}>
            if bricks == 0 { "Flat" } else { {bricks.with_noun("brick", "bricks")} }
          </button>
        }
      </div>
    </div>
    <div class="setting" class.unused={@plan.tilt.bricks == 0}>
      <label for="side">"Side"</label>
      <input
        id="side"
        type="range"
        min="1"
        max="12"
        aria-valuetext="{@plan.tilt.side} o’clock"
        value={@plan.tilt.side}
        on.input={session.plan_side(value)}
      />
      <span>"{@plan.tilt.side} o’clock"</span>
    </div>
    <footer>
      <Outlook/>
      <button class="primary" on.click={session.run_fill(@plan)}>
        <Icon name={icons.droplets}/>"Run a test fill"
      </button>
    </footer>
  </fieldset>
}

view Outlook() {
  live spilled = session.plan.spilled()
  live start = if @spilled > 0 {
    "{words.liters_lost(@spilled)} will slop over the rim."
  } else {
    "The deep end starts at {words.centimeters(session.plan.first_level())}."
  }

  <div class="outlook roomy">
    <div>
      <p class.spill={@spilled > 0}>{@start}</p>
      if session.forecast is some(liters) { <p class="forecast">{by_chalk(liters)}</p> }
    </div>
    // There's always room for the widest forecast, so that a guess doesn't move the map.
    <div>
      <RoomFor class.spill={@spilled > 0} words={@start}/>
      <RoomFor words={by_chalk(widest_loss)}/>
    </div>
  </div>
}

fn by_chalk(liters: Int) -> Text { "By your chalk, this loses {words.liters(liters)}." }

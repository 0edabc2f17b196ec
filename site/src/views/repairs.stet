// The map of the wall, and what's needed to chalk it and patch it.
import widgets/dialog
import ../rules/fill { Setup }
import ../rules/pool { HoleSize }
import ../rules/tool { Tool }
import ../state/session
import ./wall_map { WallMap, patch_guesses }

action give_up() {
  skip if running

  detail = "You’ll see where the holes are, and earn no stars."
  if await dialog.confirm("Give up on this pool?", detail: detail, accept: "Show the holes") {
    session.give_up()
  }
}

pub view Repairs() {
  live spare = session.game.spare_patches

  <section class="sheet repairs">
    <header>
      <h2><span class="step">"3"</span>"Patch the wall"</h2>
      <div class="tallies">
        <p class="kit">
          for patch in 0..session.game.pool.holes.size {
            <span class="patch" class.used={patch >= @spare}></span>
          }
          "{@spare.with_noun("patch", "patches")} left"
        </p>
        <p class="explained" aria-live="polite">
          if session.has_guess and not session.marks.is_empty() {
            "{session.explained.size} of {session.marks.size.with_noun("line", "lines")} explained"
          }
        </p>
      </div>
      <div class="segmented tools" role="group" aria-label="Tool">
        <ToolButton tool={Tool.patch}>"Patch"</ToolButton>
        for size in HoleSize.all {
          <ToolButton tool={Tool.chalk(size)}>"Chalk {size.liters_an_hour}"</ToolButton>
        }
      </div>
      <button
        class="patch-guesses"
        disabled={not session.can_patch_guesses}
        on.click={patch_guesses()}
      >
        "Patch my guesses"
      </button>
      <button class="ghost" disabled={not session.can_act} on.click={give_up()}>"Give up"</button>
      <button
        class="final"
        disabled={@spare > 0 or not session.can_act}
        on.click={session.run_fill(Setup {})}
      >
        "Try the final fill"
      </button>
    </header>
    <WallMap/>
  </section>
}

view ToolButton(tool: Tool, children: view()) {
  <button aria-pressed={tool == session.tool} on.click={session.pick_up(tool)}>children()</button>
}

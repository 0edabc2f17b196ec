// The map of the wall, and what's needed to chalk it and patch it.
import browser
import widgets/dialog
import ../rules/fill { Setup }
import ../rules/pool { HoleSize }
import ../rules/tool { Tool }
import ../state/session
import ./briefing
import ./wall/cursor
import ./wall/picture
import ./wall_map { WallMap }

fn patch_guesses() {
  cursor.announce_patches(session.patch_guesses())

  // The button is now disabled. If the final fill got the focus, a held Enter would run it.
  wall_map.focus()
}

action give_up() {
  skip if running

  detail = "You’ll see where the holes are, and earn no stars."
  if await dialog.confirm("Give up on this pool?", detail: detail, accept: "Show the holes") {
    session.give_up()
  }
}

// This also runs on coming back to a pool that was given up. With the focus on the map, no stray
// key can start a new pool.
task show_holes {
  run while session.outcome == :given_up

  await next_draw()
  map = picture.canvas()
  map.focus(prevent_scroll: true)
  map.scroll_into_view(block: :center)
  if briefing.reaches_down_to(map) { map.scroll_into_view(block: :end) }
}

pub view Repairs() {
  live spare = session.game.spare_patches

  <section class="sheet repairs">
    <header>
      <h2><span class="step">"3"</span>"Patch the wall"</h2>
      <div class="tallies">
        <p class="kit">
          for patch in 0..session.game.pool.holes.size {
            <span class="patch" class.used={patch >= @spare}></span>
          }
          "{@spare.with_noun("patch", "patches")} left"
        </p>
        <p class="explained" aria-live="polite">
          if session.has_guess and not session.marks.is_empty() {
            "{session.explained.size} of {session.marks.size.with_noun("line", "lines")} explained"
          }
        </p>
      </div>
      <div class="segmented tools" role="group" aria-label="Tool">
        <ToolButton tool={Tool.patch}>"Patch"</ToolButton>
        for size in HoleSize.all {
          <ToolButton tool={Tool.chalk(size)}>"Chalk {size.liters_an_hour}"</ToolButton>
        }
      </div>
      <button
        class="patch-guesses"
        disabled={not session.can_patch_guesses}
        on.click={patch_guesses()}
      >
        "Patch my guesses"
      </button>
      <button class="ghost" disabled={not session.can_act} on.click={give_up()}>"Give up"</button>
      <button
        class="final"
        disabled={@spare > 0 or not session.can_act}
        on.click={session.run_fill(Setup {})}
      >
        "Try the final fill"
      </button>
    </header>
    <WallMap/>
  </section>
}

view ToolButton(tool: Tool, children: view()) {
  <button aria-pressed={tool == session.tool} on.click={session.pick_up(tool)}>children()</button>
}

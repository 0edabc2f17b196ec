// The map of the wall, and what's needed to patch it.
import ../rules/fill { Setup }
import ../session
import ./wall_map { WallMap }

pub view Repairs() {
  live spare = session.game.spare_patches

  <section class="sheet repairs">
    <header>
      <h2><span class="step">"3"</span>"Patch the wall"</h2>
      <p class="kit">
        for patch in 0..session.game.pool.holes.size {
          <span class="patch" class.used={patch >= @spare}></span>
        }
        "{@spare.with_noun("patch", "patches")} left"
      </p>
      <button
        class="final"
        disabled={@spare > 0 or not session.can_act}
        on.click={session.run_fill(Setup {})}
      >
        "Try the final fill"
      </button>
    </header>
    <WallMap/>
  </section>
}

// The map of the wall, and what's needed to patch it.
import ./wall_map { WallMap }

pub view Repairs() {
  <section class="sheet repairs">
    <header>
      <h2><span class="step">"3"</span>"Patch the wall"</h2>
    </header>
    <WallMap/>
  </section>
}

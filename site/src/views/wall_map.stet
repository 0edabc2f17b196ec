// The map of the unrolled wall, where patches and guesses are put on, dragged and removed.
import browser
import ../state/session
import ./wall/cursor
import ./wall/keyboard
import ./wall/picture
import ./wall/pointer

pub fn focus() { Window.focus("wall") }

pub view WallMap() {
  live deed = if session.tool is :patch {
    "sticks on a patch or peels it off"
  } else {
    "chalks a guess or rubs it out"
  }

  <div class="plot">
    <canvas
      id="wall"
      role="application"
      tabindex="0"
      aria-label="The wall, unrolled. The arrow keys move over it, and Enter {@deed}."
      on.pointerdown={pointer.begin_press(event)}
      on.pointermove={pointer.drag(event)}
      on.pointerup={pointer.end_press(event)}
      on.pointercancel={pointer.cancel_press(event)}
      on.pointerleave={cursor.hide()}
      on.keydown={keyboard.handle_key(event)}
      on.blur={cursor.clear_notice()}
      on.mount={picture.fit_to(element)}
    ></canvas>
    <p class="readout" aria-live="polite">{cursor.readout}</p>
  </div>
}

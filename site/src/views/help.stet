import icons { Icon }
import widgets/dialog

pub view Help() {
  var is_open = false

  <button class="plain help-button" aria-label="How to play" on.click={@is_open = true}>
    <Icon name={icons.circle_question_mark}/>
  </button>
  if @is_open {
    <dialog.Dialog class="help" aria-label="How to find a hole" on.close={@is_open = false}>
      <h2 tabindex="-1" autofocus>"How to find a hole you can’t see"</h2>
      <Instructions/>
      <button class="primary" on.click={@is_open = false}>"Back to the roof"</button>
    </dialog.Dialog>
  }
}

view Instructions() {
  <ol>
    <li>
      <strong>"Fill and tilt. "</strong>
      "Choose a depth, and put bricks under one side. The rim is numbered like a clock. "
      "The nearer a hole is to the bricks, the higher they lift it."
    </li>
    <li>
      <strong>"Read the bends. "</strong>
      "The graph shows the depth at the deep end. A hole leaks steadily until the surface drops "
      "past it, and there the curve bends. Click a bend to draw that waterline on the wall, "
      "tagged with the liters an hour that stopped."
    </li>
    <li>
      <strong>"Patch the wall. "</strong>
      "A hole’s lines from different tilts all meet at the hole, but different holes’ lines can "
      "also meet by chance. You have one patch for each hole, and a patch works in test fills too. "
      "The final fill is flat and full, and has to hold."
    </li>
  </ol>
  <p>
    <strong>"Chalk a guess. "</strong>
    "Chalk costs no water. Choose a size, and put on, drag or rub out a guess as you would a patch. "
    "Lines that can’t have a hole of that size fade. A line is explained, and loses its tag, when "
    "the guesses on it add up to that tag. Once a fill’s bends are all marked, it strikes out any "
    "guess that should have made a line in it and didn’t."
  </p>
  <p>
    "The dashed curve and the forecast show what would happen if your guesses were the only holes. "
    "Chalk promises nothing, since wrong guesses can explain every line."
  </p>
  <p>
    <strong>"Patch my guesses "</strong>
    "sticks a patch on each guess that has none and isn’t struck out, while you have patches left."
  </p>
  <p>
    "Whatever leaks or slops over ends up downstairs, and the rest goes back in the tank. "
    "Sealing the pool earns a star, and so does keeping within each of the two targets."
  </p>
  <p>
    "On the graph and the wall, the arrow keys move, " <kbd>"Shift"</kbd> " goes faster, and "
    <kbd>"Enter"</kbd> " marks, patches or chalks."
  </p>
}

// What takes the controls' place when a game is over.
import ../rules/score
import ../state/navigation
import ../state/session
import ../words
import ./stars { Star }

pub view Ending() {
  <section class="sheet ending">
    if session.outcome == :sealed { <Sealed/> } else { <GivenUp/> }
  </section>
}

// The main button takes the focus, so that Enter goes on to the next pool.
view Sealed() {
  <h2>"It holds!"</h2>
  <Awards/>
  <footer>
    if session.job.next() is some(next) {
      <AnotherLikeThis/>
      <button class="primary" autofocus on.click={navigation.choose_job(next)}>"Next job"</button>
    } else {
      <AnotherLikeThis class="primary" autofocus/>
    }
  </footer>
}

// No button takes the focus here, since a stray Space or Enter would wipe the holes that the player
// has asked to see. The map gets it, from `show_holes` in repairs.stet.
view GivenUp() {
  <h2>"The pool wins this one"</h2>
  <p>"The holes are now ringed on the map: green if a patch covers one, and red if none does."</p>
  <footer><AnotherLikeThis class="primary"/></footer>
}

view AnotherLikeThis(...button) {
  <button on.click={navigation.choose_job(session.job)} ...>"Another like this"</button>
}

view Awards() {
  live game = session.game

  <ul>
    <Award is_earned={true}>"Every hole patched"</Award>
    <Award is_earned={score.is_within_water(@game)}>
      "{words.liters_lost(@game.lost())} lost, for a target of {words.liters(score.liters_target(@game.pool))}"
    </Award>
    <Award is_earned={score.is_within_fills(@game)}>
      "{@game.fills.size.with_noun("fill", "fills")}, for a target of {score.fills_target(@game.pool)}"
    </Award>
  </ul>
}

view Award(is_earned: Bool, children: view()) {
  <li class.missed={not is_earned}><Star is_earned={is_earned}/>children()</li>
}

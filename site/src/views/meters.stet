// The water lost and the fills run, each against its target.
import ../rules/score
import ../state/session
import ../words

pub view Meters() {
  live pool = session.game.pool
  live fills = session.game.fills.size

  <dl class="meters">
    <Meter
      label="Water lost"
      figure={words.liters_lost(session.lost)}
      target={words.liters(score.liters_target(@pool))}
      percent={session.percent_lost}
    />
    <Meter
      label="Fills"
      figure="{@fills}"
      target="{score.fills_target(@pool)}"
      percent={100 * @fills / score.fills_target(@pool)}
    />
  </dl>
}

view Meter(label: Str, figure: Str, target: Str, percent: Int) {
  <div class="meter" class.over={percent > 100}>
    <dt>{label}</dt>
    <dd>
      <strong>{figure}</strong>" of {target}"
      <span class="gauge"><span style.width="{min(percent, 100)}%"></span></span>
    </dd>
  </div>
}

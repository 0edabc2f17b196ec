// The clock that plays the latest fill back. The game already knows how that fill ends.
import ../rules/fill { Fill }
import ../rules/replay { Progress }

const settling_time = 600ms
const draining_ms = 5000.0
const holding_ms = 1800.0

pub var is_draining = false
var duration_ms = draining_ms
var played_so_far: Progress = 0.0

// This is how far the latest fill has played, which is all the way unless it's still draining.
pub live progress: Progress = if @is_draining { @played_so_far } else { 1.0 }

pub fn start(fill: Fill) {
  @duration_ms = if fill.last().leaked > 0 { draining_ms } else { holding_ms }
  @played_so_far = 0.0
  @is_draining = true
}

pub fn finish() { @is_draining = false }

task play {
  run while @is_draining

  await sleep(settling_time)
  var played = 0.0, last_frame = await Window.next_frame()
  while played < 1.0 {
    @played_so_far = played
    now = await Window.next_frame()

    // A hidden tab gets no frames, so a long gap counts as a short one.
    played += min(now - last_frame, 120.0) / @duration_ms
    last_frame = now
  }

  finish()
}

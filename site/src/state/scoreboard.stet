// The best stars of each job, which all the browser's tabs share.
import storage
import ../rules/best_stars { BestStars }
import ../rules/jobs { Job }
import ../rules/score
import ./playback
import ./session

live best_stars = storage.slot("best-stars", BestStars {})

// This is the best that the job on show had before the latest fill was run.
var best_before_fill = 0

// The player can leave after any event, so the saved stars are never behind the game.
tested claim @best_stars.value.for_job(session.job) >= score.stars(session.game)

// This runs after each fill. It also runs when a game opens, since an earlier version could save a
// sealed game without its stars.
task save_stars {
  restart on session.game.fills.size, session.games_opened

  (job, game) = (session.job, session.game)
  @best_before_fill = @best_stars.value.for_job(job)
  if game.outcome == :sealed { @best_stars.change(best => best.award(job, game)) }
}

// Stars that the latest fill has earned would give away how it ends, so they wait for its playback.
pub fn stars_shown(job: Job) -> Int {
  best = @best_stars.value.for_job(job)
  is_withheld = playback.is_draining and job == session.job and best == score.stars(session.game)
  if is_withheld { @best_before_fill } else { best }
}

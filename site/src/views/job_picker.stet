// The list of jobs, with the most stars that each has earned in this browser.
import json { Json }
import storage
import ../rules/jobs { Job }
import ../rules/score
import ../session
import ./stars { Star }

data BestStars { by_job: Map<Text, Int> = Map() }
BestStars is Json

live best_stars = storage.slot("best-stars", BestStars {})

// The player can leave after any event, so the saved stars are never behind the game.
tested claim (@best_stars.value.by_job.get(session.job.name) else 0) >= score.stars(session.game)

task keep_best_stars {
  run while session.outcome == :sealed

  name: Text = session.job.name
  earned = score.stars(session.game)
  @best_stars.change(best => best.by_job[name] = max(earned, best.by_job.get(name) else 0))
}

pub view JobPicker() {
  <nav class="jobs" aria-label="Jobs">
    for job in Job.all {
      earned = @best_stars.value.by_job.get(job.name) else 0
      <button
        class="plain"
        aria-pressed={job == session.job}
        aria-label="{job.title}, {earned.with_noun("star", "stars")}"
        on.click={session.choose(job)}
      >
        <span>"{job.number()}"<span class="title">" {job.title}"</span></span>
        <span class="stars">
          for star in 1..=3 { <Star is_earned={star <= earned}/> }
        </span>
      </button>
    }
  </nav>
}

// The list of jobs, with the most stars that each has earned in this browser.
import ../rules/jobs { Job }
import ../state/navigation
import ../state/scoreboard
import ../state/session
import ./stars { Star }

pub view JobPicker() {
  <nav class="jobs" aria-label="Jobs">
    for job in Job.all {
      earned = scoreboard.stars_shown(job)
      <button
        class="plain"
        aria-pressed={job == session.job}
        aria-label="{job.title}, {earned.with_noun("star", "stars")}"
        on.click={navigation.choose_job(job)}
      >
        <span>"{job.number()}"<span class="title">" {job.title}"</span></span>
        <span class="stars">
          for star in 1..=3 { <Star is_earned={star <= earned}/> }
        </span>
      </button>
    }
  </nav>
}

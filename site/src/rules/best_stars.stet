// The most stars that any sealed pool of each job has earned.
import json { Json }
import ./game { Game }
import ./jobs { Job }
import ./score

pub data BestStars { by_job: Map<Text, Int> = Map() }

BestStars is Json

pub fn BestStars.for_job(self, job: Job) -> Int { @by_job.get(job.name) else 0 }

pub fn BestStars.award(edit self, job: Job, game: Game) {
  claim @for_job(job) == max(old @for_job(job), score.stars(game))
  claim every other: Job { other == job or @for_job(other) == (old self).for_job(other) }

  // No job's stars ever fall, and a pool that has an open hole never adds to them.
  claim every other: Job { @for_job(other) >= (old self).for_job(other) }
  claim if @for_job(job) > max(old @for_job(job), 0) {
    every hole in game.pool.holes { game.is_patched(hole) }
  }

  @by_job[job.name] = max(@for_job(job), score.stars(game))
}

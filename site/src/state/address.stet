// The page's address, which names a pool so that it can be sent to a friend.
import router
import ../rules/jobs { Job, Seed, seed_count }

// A link that names no real job gets the first, and one that names no real pool gets a random one.
pub fn linked_pool() -> (Job, Seed) {
  job = Job.from_name(router.query("job") else "") else Job.thumbtack
  (job, linked_seed() else Random.below(seed_count))
}

fn linked_seed() -> Seed? { Seed.of(try (try router.query("pool")).to_int()) }

pub fn name_pool(job: Job, seed: Seed) { router.replace("?job={job.name}&pool={seed}") }

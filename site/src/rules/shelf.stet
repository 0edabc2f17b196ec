// The diaries of all the pools that a tab has opened.
import json { Json }
import ./diary { Diary }
import ./jobs { Job, Seed }

pub data Shelf { diaries: List<Diary> }

Shelf is Json

// A pool that isn't on the shelf has a blank diary.
pub fn Shelf.diary_of(self, job: Job, seed: Seed) -> Diary {
  claim result.job == job and result.seed == seed

  @diaries.first_where(diary => diary.job == job and diary.seed == seed) else Diary { job, seed }
}

pub fn Shelf.put(edit self, diary: Diary) {
  // Saving one pool's game never disturbs another's.
  claim every job: Job {
    every seed: Seed {
      is_this_pool = job == diary.job and seed == diary.seed
      @diary_of(job, seed) == if is_this_pool { diary } else { (old self).diary_of(job, seed) }
    }
  }

  match @diaries.find_where(other => other.job == diary.job and other.seed == diary.seed) {
    some(place) => @diaries[place] = diary
    none => @diaries.push(diary)
  }
}

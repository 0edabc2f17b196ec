// The games that this tab has saved, which outlast a reload or a visit to another pool's address.
import storage
import ../rules/diary { Diary }
import ../rules/jobs { Job, Seed }
import ../rules/shelf { Shelf }
import ./address

// Back can wake a page that the browser has kept, after the tab's other pages have played on. This
// goes up whenever the page finds that they have.
pub var outside_changes = 0

// A tab that an earlier version opened has its one game here.
live lone_diary = storage.slot("diary", Diary { job: :thumbtack, seed: 0 }, area: :session)

live saved = storage.slot(
  "diaries",
  Shelf { diaries: [@lone_diary.value] },
  area: :session,
  on.outside_change: @outside_changes += 1,
)

pub fn of_pool(job: Job, seed: Seed) -> Diary { @saved.value.diary_of(job, seed) }

pub fn of_linked_pool() -> Diary {
  (job, seed) = address.linked_pool()
  of_pool(job, seed)
}

pub fn save(diary: Diary) { @saved.change(shelf => shelf.put(diary)) }

// The pool's link can then be played afresh.
pub fn wipe(job: Job, seed: Seed) { save(Diary { job, seed }) }

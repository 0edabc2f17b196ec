// How a tab goes from pool to pool, and always comes back to the latest game of each.
import widgets/dialog
import ../rules/jobs { Job, seed_count }
import ./address
import ./diaries
import ./playback
import ./session

// Whichever of the tab's pages saved it, the game on show is the one that's on the shelf.
tested claim session.diary == diaries.of_pool(session.job, session.seed)

task name_pool_in_address {
  restart on session.job, session.seed

  address.name_pool(session.job, session.seed)
}

task save_diary {
  restart on session.diary

  diaries.save(session.diary)
}

// The player wants a new pool of this job, and is asked first if that would throw anything away.
pub action choose_job(job: Job) {
  skip if running

  // While a winning fill is played back, the game is over but the player doesn't know it yet.
  if session.game.is_under_way() or playback.is_draining {
    detail = "You’ll lose its graphs, patches and guesses, and get a new pool."
    if not await dialog.confirm("Leave this pool?", detail: detail, accept: "Leave") { return }
  }

  wipe_and_draw_pool(job)
}

// The game on show is wiped without asking. If the tab has played the drawn pool, its game goes on.
fn wipe_and_draw_pool(job: Job) {
  diaries.wipe(session.job, session.seed)
  session.open(diaries.of_pool(job, Random.below(seed_count)))
}

// The browser has brought the player back to this page, which may now be behind. Nothing is wiped.
fn reopen_linked_pool() {
  latest = diaries.of_linked_pool()
  if latest != session.diary { session.open(latest) }
}

task follow_other_pages {
  run while diaries.outside_changes > 0
  restart on diaries.outside_changes

  reopen_linked_pool()
}

// Past a fragment, Back and Forward can come to another pool's address without loading a page.
task follow_address {
  loop {
    await Window.wait_for(["popstate"])
    reopen_linked_pool()
  }
}

import json
import random
import test_tabs { BrowserTab, css, wait }
import ../playing {
  click_graph, click_wall, last_bend, open_pool, patch_both_holes, point_at_wall, run_fill,
  two_holes,
}
import ../rules/diary { Diary }
import ../rules/fill { Setup }
import ../rules/sample_games { all_lines, game_after, three_fills }
import ../rules/shelf { Shelf }

with test_tabs

test "Back from another pool's link returns to the game that was under way" {
  tab = open_pool()
  run_fill(tab)
  click_graph(tab, last_bend)
  click_wall(tab, 7.667, 10.0)
  tab.visit("/?job=cat&pool=3")
  tab.back()
  expect tab.texts(css(".meter strong, .marks button, .kit"))
    == ["300 L", "1", "10 cm", "1 patch left"]
}

// Two of these share a job, and two share a seed.
const links = ["/?job=skewers&pool=2", "/?job=skewers&pool=3", "/?job=cat&pool=2"]

test "each pool keeps its own game, in whatever order a tab opens them" {
  set_time_limit(120s)
  tab = open_pool(address: "/")
  var rng = random.new(1), fills = List.filled(links.size, 0)
  for _ in 0..12 {
    if rng.below(4) == 0 { tab.visit("/") }
    link = rng.below(links.size)
    tab.visit(links[link])
    expect tab.texts(css(".meter strong"))[1] == "{fills[link]}"
    tab.click("Run a test fill")
    fills[link] += 1
  }

  expect fills.all(count => count > 1)
}

test "a pool that the player chose to leave starts afresh from its link" {
  tab = open_pool()
  run_fill(tab)
  tab.click("The cat, 0 stars")
  tab.click("Leave")
  tab.visit(two_holes)
  expect tab.texts(css(".meter strong")) == ["0 L", "0"]
}

// A page test has no back/forward cache, so the event stands in for waking. test/back.mjs has one.
fn save_behind_its_back(tab: BrowserTab, shelf: Str) {
  tab.store(:session, "diaries", shelf, is_heard: false)
  tab.fire_event(css("html"), "storage")
}

type Visit = left_blank | patched | chalked | gave_up | sealed

fn Visit.diary(self) -> Diary {
  if self == :left_blank { return Diary { job: :skewers, seed: 2 } }
  var played = game_after(:skewers, 2, three_fills)
  if self is :patched | :sealed {
    for hole in copy played.pool.holes { _ = played.stick_patch(hole.spot) }
  }

  if self == :chalked { _ = played.chalk_guess(played.pool.holes[0]) }
  if self == :gave_up { played.give_up() }
  if self == :sealed { played.run_fill(Setup {}) }
  Diary.of(:skewers, 2, played, all_lines(played), three_fills[1])
}

test "whatever a later visit saved, a page that was left in mid-move shows what a reload would" {
  set_time_limit(180s)
  visit = each(Visit.left_blank, :patched, :chalked, :gave_up, :sealed)
  tab = open_pool()
  click_wall(tab, 3.0, 30.0)
  tab.pointer_down()
  tab.press_in("Run a test fill", "enter")
  later = json.encode(Shelf { diaries: [visit.diary()] })
  save_behind_its_back(tab, later)
  point_at_wall(tab, 9.0, 10.0)
  tab.pointer_up()
  tab.hover(css("h1"))
  wait(1s)
  woken = tab.screen()
  expect tab.stored(:session, "diaries") == later
  tab.reload()
  expect woken == tab.screen()
}

test "a job that happens to draw a pool that the tab has played keeps that game" {
  // A test's random numbers are the same on every run.
  played = Diary.of(:cat, 59800, game_after(:cat, 59800, three_fills), [], Setup {})
  tab = open_pool()
  save_behind_its_back(tab, json.encode(Shelf { diaries: [played] }))
  tab.click("The cat, 0 stars")
  expect tab.address() == "/?job=cat&pool=59800" and tab.texts(css(".meter strong"))[1] == "3"
}

test "leaving a pool that's under way asks first, even while it drains" {
  tab = open_pool()
  tab.click("Run a test fill")
  tab.click("The cat, 0 stars")
  tab.click("Cancel")
  expect tab.address() == two_holes
  tab.click("The cat, 0 stars")
  tab.click("Leave")
  wait(1s)
  expect tab.is_visible("4 patches left") and tab.is_enabled("Run a test fill")
  expect tab.texts(css(".meter strong")) == ["0 L", "0"]
}

test "leaving a pool that has only patches asks first too" {
  tab = open_pool()
  patch_both_holes(tab)
  tab.click("The skewers, 0 stars")
  expect tab.is_visible("Leave this pool?")
  tab.click("Cancel")
  expect tab.address() == two_holes and tab.is_visible("0 patches left")
}

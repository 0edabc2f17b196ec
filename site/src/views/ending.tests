import test_tabs { BrowserTab, css, wait }
import ../playing {
  click_wall, has_both_holes_ringed, open_on_laptop, open_pool, patch_both_holes, run_fill,
  show_the_holes, two_holes,
}
import ../rules/jobs { Job }

with test_tabs

test "after giving up, Space and Enter start no new pool until the player goes to the button" {
  tab = open_on_laptop()
  run_fill(tab)
  show_the_holes(tab)
  if each(false, true) { tab.reload() }
  for key in ["space", "enter"] { tab.press(key) }
  expect tab.address() == two_holes and has_both_holes_ringed(tab)

  for _ in 0..12 {
    if not tab.is_focused("Another like this") { tab.press("shift+tab") }
  }

  tab.press("enter")
  expect tab.address() != two_holes and tab.address().starts_with("/?job=skewers&pool=")
  expect tab.texts(css(".meter strong")) == ["0 L", "0"]
}

fn run_dry_fills(tab: BrowserTab, count: Int) {
  tab.type("Depth", "80")
  for _ in 0..count { run_fill(tab) }
}

test "a sixth fill misses just its own star, and Enter starts no pool after a skipped playback" {
  tab = open_on_laptop()
  run_dry_fills(tab, 5)
  expect tab.texts(css(".meter dd")) == ["0 L of 650 L", "5 of 5"]
  expect tab.count(css(".meter.over")) == 0

  patch_both_holes(tab)
  run_fill(tab, button: "Try the final fill")
  expect tab.texts(css(".meter.over dd")) == ["6 of 5"]
  expect tab.texts(css(".missed")) == ["6 fills, for a target of 5"]
  expect tab.is_visible("The skewers, 2 stars") and tab.is_focused(css("#graph"))
  tab.press("enter")
  expect tab.address() == two_holes and tab.is_visible("It holds!")
}

test "a final fill that just meets the target for fills earns that star" {
  tab = open_on_laptop()
  run_dry_fills(tab, 4)
  patch_both_holes(tab)
  run_fill(tab, button: "Try the final fill")
  expect tab.is_visible("The skewers, 3 stars") and tab.count(css(".missed")) == 0
}

test "after a win, Enter goes on to the next pool, even from the last job" {
  (job, seed, next) = each((Job.skewers, 2, "darts"), (Job.cactus, 99999, "cactus"))
  tab = open_pool(address: "/?job={job.name}&pool={seed}")
  for hole in job.pool(seed).holes {
    click_wall(tab, F64(hole.spot.bearing) / 6.0, F64(hole.spot.height) / 10.0)
  }

  tab.click("Try the final fill")
  wait(3s)
  tab.press("enter")
  expect tab.address().starts_with("/?job={next}&")
    and tab.texts(css(".meter strong")) == ["0 L", "0"]
}

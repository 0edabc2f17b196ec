import random
import test_tabs { css }
import ./playing { click_graph, click_wall, open_pool }

with test_tabs

test "Back from another pool's link returns to the game that was under way" {
  tab = open_pool()
  playing.run_fill(tab)
  click_graph(tab, 0.87, 0.95)
  click_wall(tab, 7.667, 10.0)
  tab.visit("/?job=cat&pool=3")
  tab.back()
  expect tab.texts(css(".meter strong, .marks button, .kit"))
    == ["300 L", "1", "10 cm", "1 patch left"]
}

// Two of these share a job, and two share a seed.
const links = ["/?job=skewers&pool=2", "/?job=skewers&pool=3", "/?job=cat&pool=2"]

test "each pool keeps its own game, in whatever order a tab opens them" {
  set_time_limit(120s)
  tab = open_pool(address: "/")
  var rng = random.new(1), fills = List.filled(links.size, 0)
  for _ in 0..12 {
    if rng.below(4) == 0 { tab.visit("/") }
    link = rng.below(links.size)
    tab.visit(links[link])
    expect tab.texts(css(".meter strong"))[1] == "{fills[link]}"
    tab.click("Run a test fill")
    fills[link] += 1
  }

  expect fills.all(count => count > 1)
}

test "a pool that the player chose to leave starts afresh from its link" {
  tab = open_pool()
  playing.run_fill(tab)
  tab.click("The cat, 0 stars")
  tab.click("Leave")
  tab.visit(playing.two_holes)
  expect tab.texts(css(".meter strong")) == ["0 L", "0"]
}

test "the one game that an earlier version kept in the tab goes on" {
  tab = open_pool(address: "/")
  tab.store(:session, "diaries", none, is_heard: false)
  tab.store(
    :session,
    "diary",
    `{"job":"cat","seed":2,"patches":[{"bearing":0,"height":100}]}`,
    is_heard: false,
  )
  tab.visit("/?job=cat&pool=2")
  expect tab.is_visible("3 patches left")
  click_wall(tab, 6.0, 10.0)
  tab.reload()
  expect tab.is_visible("2 patches left")
}

import test_tabs { BrowserTab, css, wait }
import ../playing { click_wall, open_pool, patch_both_holes, run_fill }

with test_tabs

fn leave_for_the_darts(tab: BrowserTab) {
  tab.click("The darts, 0 stars")
  tab.click("Leave")
}

test "a win keeps its stars if the player leaves for another job during the playback" {
  tab = open_pool()
  patch_both_holes(tab)
  tab.click("Try the final fill")
  leave_for_the_darts(tab)
  expect tab.is_visible("The skewers, 3 stars") and tab.is_visible("The darts, 0 stars")
  tab.reload()
  expect tab.is_visible("The skewers, 3 stars") and tab.is_visible("The darts, 0 stars")
}

test "a win keeps its stars if the tab is closed during the playback" {
  tab = open_pool()
  for _ in 0..3 { run_fill(tab) }
  patch_both_holes(tab)
  tab.click("Try the final fill")
  tab.close()
  expect open_pool().is_visible("The skewers, 2 stars")
}

test "a final fill that's going to leak earns nothing by being left" {
  tab = open_pool()
  click_wall(tab, 1.667, 20.0)
  click_wall(tab, 4.0, 30.0)
  tab.click("Try the final fill")
  leave_for_the_darts(tab)
  expect tab.is_visible("The skewers, 0 stars")
}

type Exit = another_job | same_job | another_address | reload | close

test "either button's win is saved at once, and shown to a new tab however the player leaves" {
  set_time_limit(180s)
  tab = open_pool()
  patch_both_holes(tab)
  tab.click(each("Try the final fill", "Run a test fill"))
  expect tab.is_visible("The skewers, 0 stars")
  match each(Exit.another_job, :same_job, :another_address, :reload, :close) {
    :another_job => leave_for_the_darts(tab)
    :same_job => {
      tab.click("The skewers, 0 stars")
      tab.click("Leave")
    }
    :another_address => tab.visit("/?job=cat&pool=3")
    :reload => tab.reload()
    :close => tab.close()
  }

  later = open_pool(address: "/")
  expect later.is_visible("The skewers, 3 stars") and later.count(css(".jobs .earned")) == 3
}

test "a player who stays sees the earlier best until the playback ends" {
  tab = open_pool()
  tab.store(:local, "best-stars", `{"by_job":{"skewers":1,"cat":3}}`)
  patch_both_holes(tab)
  tab.click(each("Try the final fill", "Run a test fill"))
  wait(2s)
  expect tab.is_visible("The skewers, 1 star") and tab.is_visible("The cat, 3 stars")
  expect tab.count(css(".jobs .earned")) == 4
  wait(1s)
  expect tab.is_visible("The skewers, 3 stars") and tab.count(css(".jobs .earned")) == 6
}

test "tabs that play back at once keep the best of their wins, and each hides only its own" {
  set_time_limit(120s)
  (wasteful, thrifty, leaking) = (open_pool(), open_pool(), open_pool())
  for _ in 0..3 { run_fill(wasteful) }
  for tab in [wasteful, thrifty] { patch_both_holes(tab) }
  leaking.click("Run a test fill")
  wasteful.click("Try the final fill")
  expect wasteful.is_visible("The skewers, 0 stars") and leaking.is_visible("The skewers, 2 stars")
  thrifty.click("Try the final fill")
  expect thrifty.is_visible("The skewers, 2 stars") and wasteful.is_visible("The skewers, 3 stars")
  wait(3s)
  for tab in [wasteful, thrifty, leaking] { expect tab.is_visible("The skewers, 3 stars") }
}

test "a win that an earlier version saved without its stars earns them when it's opened" {
  tab = open_pool()
  patch_both_holes(tab)
  tab.click("Try the final fill")
  tab.store(:local, "best-stars", none, is_heard: false)
  tab.reload()
  expect tab.is_visible("The skewers, 3 stars")
}

test "a wasteful game misses a star, and doesn't replace a better score" {
  first = open_pool()
  patch_both_holes(first)
  run_fill(first, button: "Try the final fill")
  first.close()

  tab = open_pool()
  for _ in 0..3 { run_fill(tab) }
  patch_both_holes(tab)
  run_fill(tab, button: "Try the final fill")
  expect tab.texts(css(".missed")) == ["900 L lost, for a target of 650 L"]
  expect tab.is_visible("The skewers, 3 stars")
}

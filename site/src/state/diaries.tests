import test_tabs { css }
import ../playing {
  click_graph, click_wall, drag_on_wall, has_patch_at, last_bend, open_pool, run_fill,
  show_the_holes,
}

with test_tabs

test "a reload keeps the fills, the marks and the patches, and counts a fill that was draining" {
  tab = open_pool()
  run_fill(tab)
  click_graph(tab, last_bend)
  click_wall(tab, 7.667, 10.0)
  tab.click("Run a test fill")
  tab.reload()
  click_wall(tab, 4.0, 30.0)
  tab.reload()
  expect tab.texts(css(".meter strong")) == ["500 L", "2"] and tab.is_visible("0 patches left")
  tab.click("Fill 1")
  expect tab.texts(css(".marks button")) == ["10 cm"]

  tab.visit("/?job=skewers&pool=3")
  expect tab.texts(css(".meter strong")) == ["0 L", "0"] and tab.is_visible("2 patches left")
}

test "a reload doesn't undo giving up, and the next pool keeps nothing from the last" {
  tab = open_pool()
  run_fill(tab)
  click_graph(tab, last_bend)
  show_the_holes(tab)
  tab.reload()
  tab.click("Another like this")
  click_wall(tab, 5.0, 10.0)
  expect tab.is_visible("5:00, 10 cm up")
  tab.reload()
  expect tab.texts(css(".meter strong")) == ["0 L", "0"] and tab.is_visible("1 patch left")
}

test "after a reload, each fill still has the patches that it was run with" {
  tab = open_pool()
  click_wall(tab, 7.667, 10.0)
  run_fill(tab)

  // The patch is dragged from the lower hole to the upper one, and later peeled off.
  drag_on_wall(tab, (7.667, 10.0), (1.667, 20.0))
  run_fill(tab)
  click_wall(tab, 1.667, 20.0)
  run_fill(tab)
  click_wall(tab, 7.667, 10.0)
  tab.reload()

  expect tab.texts(css(".meter strong")) == ["800 L", "3"] and tab.is_visible("1 patch left")
  expect has_patch_at(tab, 7.667, 10.0) and not has_patch_at(tab, 1.667, 20.0)
  for fill_number, flow in [50, 35, 85] {
    tab.click("Fill {fill_number + 1}")
    expect tab.is_visible("{flow} L/h still to mark")
  }

  click_wall(tab, 1.667, 20.0)
  run_fill(tab, button: "Try the final fill")
  tab.reload()
  expect tab.is_visible("It holds!") and tab.texts(css(".meter strong")) == ["800 L", "4"]
}

test "the one game that an earlier version kept in the tab goes on" {
  tab = open_pool(address: "/")
  tab.store(:session, "diaries", none, is_heard: false)
  tab.store(
    :session,
    "diary",
    `{"job":"cat","seed":2,"patches":[{"bearing":0,"height":100}]}`,
    is_heard: false,
  )
  tab.visit("/?job=cat&pool=2")
  expect tab.is_visible("3 patches left")
  click_wall(tab, 6.0, 10.0)
  tab.reload()
  expect tab.is_visible("2 patches left")
}

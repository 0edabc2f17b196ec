import test_tabs { BrowserTab, css, wait }
import ../playing {
  click_wall, is_near, open_hole_ink, open_on_laptop, open_pool, patched_hole_ink, run_fill,
  show_the_holes, wall_color,
}

with test_tabs

// This point shows water in a full pool, and the far wall in a shallow one.
fn looks_full(tab: BrowserTab) -> Bool {
  box = tab.bounding_box(css("#scene"))
  color = tab.color_at(css("#scene"), box.width * 0.33, box.height * 0.33)
  color.b > color.r + 50
}

test "the water in the picture falls as the pool drains" {
  tab = open_pool()
  tab.click("Run a test fill")
  wait(500ms)
  expect looks_full(tab)
  wait(4s)
  expect not looks_full(tab)
}

test "the neighbor has his say on the job, on a flood and on giving up, which rings the holes" {
  tab = open_on_laptop()
  expect tab.texts(css(".remark")) == ["First your barbecue, and now my ceiling."]
  for _ in 0..4 { run_fill(tab) }
  expect tab.texts(css(".remark, .meter strong"))
    == ["Never mind the landlord. Call the coast guard.", "1,200 L", "4"]

  click_wall(tab, 1.667, 20.0)
  click_wall(tab, 6.0, 10.0)
  show_the_holes(tab)
  expect tab.texts(css(".remark")) == ["I suppose I shall take up snorkeling."]
  expect is_near(wall_color(tab, 1.667, 20.0), patched_hole_ink)
  expect is_near(wall_color(tab, 7.667, 10.0), open_hole_ink)
}

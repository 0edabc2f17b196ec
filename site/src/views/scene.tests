import test_tabs { BrowserTab, css, wait }
import ../playing { open_pool }

with test_tabs

// This point shows water in a full pool, and the far wall in a shallow one.
fn looks_full(tab: BrowserTab) -> Bool {
  box = tab.bounding_box(css("#scene"))
  color = tab.color_at(css("#scene"), box.width * 0.33, box.height * 0.33)
  color.b > color.r + 50
}

test "the water in the picture falls as the pool drains" {
  tab = open_pool()
  tab.click("Run a test fill")
  wait(500ms)
  expect looks_full(tab)
  wait(4s)
  expect not looks_full(tab)
}

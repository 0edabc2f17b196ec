import test_tabs { css }
import ../playing { click_wall, has_slate_at, open_pool }

with test_tabs

test "the map has its full size on a laptop and a phone, and a first guess doesn't shift it" {
  (window, least) = each(
    ((1366, 768), (817.9, 236.0)),
    ((390, 2200), (338.0, 280.0)),
    ((320, 2200), (268.0, 280.0)),
  )
  tab = open_pool(address: "/?job=cactus&pool=4242")
  tab.resize(window.0, window.1)
  tab.click("Chalk 50")
  before = tab.bounding_box(css("#wall"))
  click_wall(tab, 3.0, 20.0)
  expect tab.bounding_box(css("#wall")) == before and has_slate_at(tab, 3.0, 20.0)
  expect before.width >= least.0 and before.height >= least.1
  expect tab.bounding_box(css(".page")).height <= F64(window.1)
  expect not tab.overflows_horizontally(css("html, .sheet, .kit, .tools"))
}

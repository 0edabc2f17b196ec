import test_tabs { css }
import ../playing {
  chalk_ink, click_wall, has_slate_at, is_near, open_pool, patch_both_holes, patched_hole_ink,
  put_guess, run_fill, wall_color,
}
import ./pen { Extent }

with test_tabs

test "chalk costs no star, and when the game is over a guess makes way for the hole under it" {
  tab = open_pool()
  patch_both_holes(tab)
  put_guess(tab, 50, 1.667, 20.0)
  run_fill(tab, button: "Try the final fill")
  tab.reload()
  expect is_near(wall_color(tab, 1.667, 20.0), patched_hole_ink)
  expect is_near(wall_color(tab, 1.667, 20.0, offset: (0.0, -26.0)), chalk_ink)
  expect tab.is_visible("The skewers, 3 stars")
}

test "the map is as large as it was before there was chalk, and a first guess doesn't shift it" {
  (window, least) = each(
    ((1366, 768), (817.9, 236.0)),
    ((390, 2200), (338.0, 280.0)),
    ((320, 2200), (268.0, 280.0)),
  )
  tab = open_pool(address: "/?job=cactus&pool=4242")
  tab.resize(window.0, window.1)
  tab.click("Chalk 50")
  before = tab.bounding_box(css("#wall"))
  click_wall(tab, 3.0, 20.0)
  expect tab.bounding_box(css("#wall")) == before and has_slate_at(tab, 3.0, 20.0)
  expect before.width >= least.0 and before.height >= least.1
  expect tab.bounding_box(css(".page")).height <= F64(window.1)
  expect not tab.overflows_horizontally(css("html, .sheet, .kit, .tools"))
}

test "the number of the fill that rules a guess out stays on the map, and clear of other guesses" {
  guesses =
    [30, 35, 50, 71].map(bearing => Hole { spot: Spot { bearing, height: 200 }, size: :small })
  slates = lay_out(Frame(Extent { width: 338.0, height: 280.0 }), guesses, [2, none, 0, 1], [])
  sides = slates.filter_map(
    slate => slate.label.map(label => (label.fill, (label.place.x - slate.place.x).round()))
  )

  // The last has the map's edge on one side and a label on the other, so its own goes below.
  expect sides == [(2, -29.0), (0, 29.0), (1, 0.0)]
}

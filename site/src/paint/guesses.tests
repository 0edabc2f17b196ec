import test_tabs
import ../playing {
  chalk_ink, is_near, open_pool, patch_both_holes, patched_hole_ink, put_guess, run_fill,
  wall_color,
}
import ./pen { Extent }

with test_tabs

test "chalk costs no star, and when the game is over a guess makes way for the hole under it" {
  tab = open_pool()
  patch_both_holes(tab)
  put_guess(tab, 50, 1.667, 20.0)
  run_fill(tab, button: "Try the final fill")
  tab.reload()
  expect is_near(wall_color(tab, 1.667, 20.0), patched_hole_ink)
  expect is_near(wall_color(tab, 1.667, 20.0, offset: (0.0, -26.0)), chalk_ink)
  expect tab.is_visible("The skewers, 3 stars")
}

test "the number of the fill that rules a guess out stays on the map, and clear of other guesses" {
  guesses =
    [30, 35, 50, 71].map(bearing => Hole { spot: Spot { bearing, height: 200 }, size: :small })
  slates = lay_out(Frame(Extent { width: 338.0, height: 280.0 }), guesses, [2, none, 0, 1], [])
  sides = slates.filter_map(
    slate => slate.label.map(label => (label.fill_number, (label.place.x - slate.place.x).round()))
  )

  // The last has the map's edge on one side and a label on the other, so its own goes below.
  expect sides == [(2, -29.0), (0, 29.0), (1, 0.0)]
}

import test_tabs { BrowserTab, css }
import ../playing {
  chalk_ink, chosen_tool, click_wall, drag_on_wall, has_slate_at, hold_key, is_near, on_wall,
  open_pool, patch_both_holes, patched_hole_ink, put_guess, run_fill, saved_guesses, two_holes,
  wall_color,
}
import ./pen { Extent }

with test_tabs

test "there are two guesses for two holes, and any chalk drags one or rubs it out" {
  tab = open_pool()
  expect tab.texts(css(".tools button")) == ["Patch", "Chalk 20", "Chalk 35", "Chalk 50"]
  put_guess(tab, 20, 3.0, 30.0)
  put_guess(tab, 35, 6.0, 30.0)
  put_guess(tab, 50, 9.0, 30.0)
  expect tab.is_visible("No chalk left. Drag a guess here.") and tab.is_visible("2 patches left")
  expect [3.0, 6.0, 9.0].map(hour => has_slate_at(tab, hour, 30.0)) == [true, true, false]

  drag_on_wall(tab, (3.0, 30.0), (12.0, 10.0))
  click_wall(tab, 6.2, 31.0)
  expect saved_guesses(tab) == ["20 at 12:00, 10 cm up"] and not has_slate_at(tab, 6.0, 30.0)
  expect has_slate_at(tab, 0.0, 10.0) and has_slate_at(tab, 12.0, 10.0)
}

test "chalk never touches a patch, nor Patch a guess, which is drawn on top" {
  tab = open_pool()
  put_guess(tab, 35, 3.0, 30.0)
  tab.click("Patch")
  click_wall(tab, 3.0, 30.0)
  expect tab.is_visible("1 patch left") and has_slate_at(tab, 3.0, 30.0)
  put_guess(tab, 20, 3.0, 30.0)
  expect tab.is_visible("1 patch left") and saved_guesses(tab).is_empty()
}

test "a drag keeps its own piece when another tool is chosen, and puts it back if it's interrupted" {
  tab = open_pool()
  put_guess(tab, 35, 3.0, 30.0)
  (from, to) = (on_wall(tab, 3.0, 30.0), on_wall(tab, 5.0, 10.0))
  tab.finger_down(css("#wall"), from.0, from.1)
  tab.press_in("Patch", "enter")
  tab.finger_move(css("#wall"), to.0, to.1)
  expect chosen_tool(tab) == ["Patch"] and saved_guesses(tab) == ["35 at 5:00, 10 cm up"]
  tab.cancel_touch()

  tab.click("Chalk 50")
  tab.finger_down(css("#wall"), to.0, to.1)
  expect saved_guesses(tab).size == 2
  tab.cancel_touch()
  expect saved_guesses(tab) == ["35 at 3:00, 30 cm up"] and tab.is_visible("2 patches left")
}

test "guesses can't be changed while the pool drains, or once the game is over" {
  tab = open_pool()
  put_guess(tab, 20, 3.0, 30.0)
  for button in each(["Run a test fill"][..], ["Give up", "Show the holes"][..]) {
    tab.click(button)
  }

  click_wall(tab, 3.0, 30.0)
  drag_on_wall(tab, (3.0, 30.0), (9.0, 30.0))
  click_wall(tab, 6.0, 30.0)
  expect saved_guesses(tab) == ["20 at 3:00, 30 cm up"] and has_slate_at(tab, 3.0, 30.0)
  expect tab.is_visible("6:00, 30 cm up")
}

test "guesses that were chalked by keyboard belong to the pool's game" {
  tab = open_pool()
  tab.press_in("Chalk 50", "enter")
  tab.focus(css("#wall"))
  for key in List.filled(4, "shift+left") + ["left", "left", "enter"] { tab.press(key) }
  tab.press_in("Chalk 35", "space")
  tab.focus(css("#wall"))
  for key in List.filled(6, "shift+right") + ["shift+down", "shift+down"] { tab.press(key) }
  hold_key(tab, "enter")
  expect saved_guesses(tab) == ["50 at 1:40, 20 cm up", "35 at 7:40, 10 cm up"]
  expect tab.is_disabled("Try the final fill")

  tab.reload()
  expect slates_on_holes(tab) == 2 and chosen_tool(tab) == ["Patch"]
  tab.visit("/?job=skewers&pool=3")
  expect slates_on_holes(tab) == 0
  tab.back()
  expect slates_on_holes(tab) == 2

  tab.click("Chalk 20")
  tab.click("The darts, 0 stars")
  tab.click("Leave")
  expect slates_on_holes(tab) == 0 and chosen_tool(tab) == ["Patch"]
  tab.visit(two_holes)
  expect slates_on_holes(tab) == 0
}

fn slates_on_holes(tab: BrowserTab) -> Int {
  [(1.667, 20.0), (7.667, 10.0)].count(((hour, height)) => has_slate_at(tab, hour, height))
}

test "chalk costs no star, and when the game is over a guess makes way for the hole under it" {
  tab = open_pool()
  patch_both_holes(tab)
  put_guess(tab, 50, 1.667, 20.0)
  run_fill(tab, button: "Try the final fill")
  tab.reload()
  expect is_near(wall_color(tab, 1.667, 20.0), patched_hole_ink)
  expect is_near(wall_color(tab, 1.667, 20.0, offset: (0.0, -26.0)), chalk_ink)
  expect tab.is_visible("The skewers, 3 stars")
}

test "the map is as large as it was before there was chalk, and a first guess doesn't shift it" {
  (window, least) = each(
    ((1366, 768), (817.9, 236.0)),
    ((390, 2200), (338.0, 280.0)),
    ((320, 2200), (268.0, 280.0)),
  )
  tab = open_pool(address: "/?job=cactus&pool=4242")
  tab.resize(window.0, window.1)
  tab.click("Chalk 50")
  before = tab.bounding_box(css("#wall"))
  click_wall(tab, 3.0, 20.0)
  expect tab.bounding_box(css("#wall")) == before and has_slate_at(tab, 3.0, 20.0)
  expect before.width >= least.0 and before.height >= least.1
  expect tab.bounding_box(css(".page")).height <= F64(window.1)
  expect not tab.overflows_horizontally(css("html, .sheet, .kit, .tools"))
}

test "the number of the fill that rules a guess out stays on the map, and clear of other guesses" {
  guesses =
    [30, 35, 50, 71].map(bearing => Hole { spot: Spot { bearing, height: 200 }, size: :small })
  slates = lay_out(Frame(Extent { width: 338.0, height: 280.0 }), guesses, [2, none, 0, 1], [])
  sides = slates.filter_map(
    slate => slate.label.map(label => (label.fill, (label.place.x - slate.place.x).round()))
  )

  // The last has the map's edge on one side and a label on the other, so its own goes below.
  expect sides == [(2, -29.0), (0, 29.0), (1, 0.0)]
}

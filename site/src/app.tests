import test_tabs { becomes_true, css, wait }
import ./playing {
  click_wall, is_near, on_wall, open_hole_ink, open_pool, patch_both_holes, run_fill,
  show_the_holes, wall_color,
}
import ./rules/jobs { Job }

with test_tabs

test "a sealed pool earns its stars once the final fill has held, and leads to the next job" {
  tab = open_pool()
  run_fill(tab)
  patch_both_holes(tab)
  tab.click("Try the final fill")
  wait(1s)
  expect not tab.is_visible("It holds!") and tab.is_visible("The skewers, 0 stars")
  wait(2s)
  expect tab.is_visible("It holds!") and tab.is_visible("The skewers, 3 stars")
  expect tab.texts(css(".ending li"))
    == ["Every hole patched", "300 L lost, for a target of 650 L", "2 fills, for a target of 5"]

  tab.click("Next job")
  expect tab.is_visible("3 patches left") and tab.address().starts_with("/?job=darts&pool=")
  expect tab.texts(css(".meter strong")) == ["0 L", "0"]
  tab.reload()
  expect tab.is_visible("The skewers, 3 stars") and tab.is_visible("The darts, 0 stars")
}

test "after a win, Enter goes on to the next pool, even from the last job" {
  (job, seed, next) = each((Job.skewers, 2, "darts"), (Job.cactus, 99999, "cactus"))
  tab = open_pool(address: "/?job={job.name}&pool={seed}")
  for hole in job.pool(seed).holes {
    click_wall(tab, F64(hole.spot.bearing) / 6.0, F64(hole.spot.height) / 10.0)
  }

  tab.click("Try the final fill")
  wait(3s)
  tab.press("enter")
  expect tab.address().starts_with("/?job={next}&")
    and tab.texts(css(".meter strong")) == ["0 L", "0"]
}

test "a final fill that leaks is counted, and the game goes on" {
  tab = open_pool()
  click_wall(tab, 2.167, 20.0)
  click_wall(tab, 7.667, 10.0)
  run_fill(tab, button: "Try the final fill")
  expect tab.texts(css(".meter strong")) == ["200 L", "1"] and not tab.is_visible("It holds!")
  click_wall(tab, 2.167, 20.0)
  click_wall(tab, 2.0, 22.0)
  run_fill(tab, button: "Try the final fill")
  expect tab.is_visible("It holds!")
}

test "the holes show only once the player has given up" {
  tab = open_pool()
  run_fill(tab)
  expect not is_near(wall_color(tab, 7.667, 10.0), open_hole_ink)
  show_the_holes(tab)
  expect is_near(wall_color(tab, 7.667, 10.0), open_hole_ink)
  expect tab.is_visible("The pool wins this one") and tab.is_visible("The skewers, 0 stars")
  click_wall(tab, 7.667, 10.0)
  expect tab.is_visible("2 patches left")
}

test "the help opens and closes" {
  tab = open_pool()
  tab.click("How to play")
  expect tab.is_visible("Back to the roof") and tab.has_text(css(".help"), "Chalk a guess.")
  expect tab.has_text(css(".help"), "Patch my guesses sticks a patch on each guess")
  tab.press("escape")
  expect not tab.is_visible("Back to the roof")
}

test "a pool can be patched by touch on a phone, where nothing is cut off" {
  tab = open_pool()
  tab.resize(360, 740, pixel_ratio: 3.0)
  run_fill(tab)
  for (hour, height) in [(1.667, 20.0), (7.667, 10.0)] {
    (x, y) = on_wall(tab, hour, height)
    tab.finger_down(css("#wall"), x, y)
    tab.finger_up()
  }

  expect not tab.overflows_horizontally(css("html, .sheet"))
  run_fill(tab, button: "Try the final fill")
  expect tab.is_visible("It holds!")
}

test "the page survives random use" {
  set_time_limit(120s)
  tab = open_pool()
  run_fill(tab)
  tab.run_random_steps(60)
}

test "no key that's pressed with Alt, Ctrl or Meta changes anything, on either canvas" {
  set_time_limit(180s)
  tab = open_pool()
  tab.type("Depth", "210")
  run_fill(tab)

  // From here every arrow would move the cursor, and Enter or Space would mark or patch.
  tab.press_in(css(each("#graph", "#wall")), "shift+down")
  before = tab.screen()
  for held in ["alt", "ctrl", "meta", "alt+shift", "ctrl+shift", "meta+shift", "ctrl+alt"] {
    for key in ["left", "right", "up", "down", "enter", "space"] {
      tab.press("{held}+{key}")
      expect tab.screen() == before
    }
  }

  tab.press("enter")
  expect tab.is_visible("Erase the mark at 20 cm") != tab.is_visible("1 patch left")
}

test "the browser gets Alt+Down from a canvas, and scrolls, but doesn't get Down alone" {
  tab = open_pool()
  tab.resize(390, 400)
  canvas = css(each("#graph", "#wall"))
  tab.focus(canvas)
  top = tab.bounding_box(canvas).y
  tab.press("down")
  wait(1s)
  expect tab.bounding_box(canvas).y == top
  tab.press("alt+down")
  expect becomes_true(2s, () => tab.bounding_box(canvas).y < top)
}

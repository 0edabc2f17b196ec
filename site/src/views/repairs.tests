import test_tabs { css, wait }
import ../playing {
  account, bend_at_20_cm, click_graph, click_wall, drag_on_wall, has_both_holes_ringed,
  has_patch_at, hold_key, open_marked_fills, open_pool, put_guess, run_fill, saved_diary,
  saved_patches, show_the_holes, tally, wall_readout,
}
import ../rules/diary { Diary }
import ../rules/sample_games { three_fills }

with test_tabs

test "there are two patches for two holes, and the final fill waits for both" {
  tab = open_pool()
  expect tab.is_visible("2 patches left")
  click_wall(tab, 3.0, 30.0)
  expect tab.is_visible("1 patch left") and tab.is_disabled("Try the final fill")
  click_wall(tab, 6.0, 30.0)
  click_wall(tab, 9.0, 30.0)
  expect tab.is_visible("No patches left. Drag one here.") and tab.is_enabled("Try the final fill")
  expect [3.0, 6.0, 9.0].map(hour => has_patch_at(tab, hour, 30.0)) == [true, true, false]

  click_wall(tab, 3.2, 31.0)
  expect tab.is_visible("1 patch left") and not has_patch_at(tab, 3.0, 30.0)
}

test "the final fill is flat and full, whatever the controls say" {
  tab = open_pool()
  tab.type("Depth", "90")
  tab.click("3 bricks")
  click_wall(tab, 1.667, 20.0)
  click_wall(tab, 7.667, 10.0)
  run_fill(tab, button: "Try the final fill")
  expect tab.texts(css("h3")) == ["40 cm, flat"]
  expect account(tab) == ["400 L", "0 L", "0 L", "400 L"]
}

test "one press patches both guesses, changes nothing else, and costs no star" {
  tab = open_pool()
  expect tab.is_disabled("Patch my guesses")
  put_guess(tab, 50, 1.667, 20.0)
  put_guess(tab, 35, 7.667, 10.0)
  expect tab.is_visible("By your chalk, this loses 300 L.")
  before = saved_diary(tab)

  tab.click("Patch my guesses")
  expect wall_readout(tab) == "Stuck on 2 patches." and tab.is_disabled("Patch my guesses")
  expect saved_patches(tab) == ["1:40, 20 cm up", "7:40, 10 cm up"]
  expect has_patch_at(tab, 1.85, 20.0) and has_patch_at(tab, 7.85, 10.0)
  expect before == Diary { ..saved_diary(tab), patches: [] }
  expect tab.texts(css(".forecast, .meter strong, .tools [aria-pressed=true]"))
    == ["By your chalk, this loses 0 L.", "0 L", "0", "Chalk 35"]

  run_fill(tab, button: "Try the final fill")
  expect tab.is_visible("The skewers, 3 stars") and wall_readout(tab) == ""
}

test "a guess gets no patch while it's ruled out" {
  tab = open_marked_fills(:skewers, 2, [Setup {}])
  put_guess(tab, 35, 1.667, 20.0)
  expect tab.is_disabled("Patch my guesses")
  put_guess(tab, 35, 7.667, 10.0)
  tab.click("Patch my guesses")
  expect wall_readout(tab) == "Stuck on 1 patch." and saved_patches(tab) == ["7:40, 10 cm up"]
  tab.click("Erase the mark at 20 cm")
  tab.click("Patch my guesses")
  expect saved_patches(tab) == ["7:40, 10 cm up", "1:40, 20 cm up"]
}

test "a guess that a patch just reaches gets no other, and that patch stays where it is" {
  tab = open_pool()
  click_wall(tab, 2.0, 22.0)
  put_guess(tab, 50, 1.667, 20.0)
  put_guess(tab, 35, 7.667, 10.0)
  tab.click("Patch my guesses")
  expect wall_readout(tab) == "Stuck on 1 patch."
  expect saved_patches(tab) == ["2:00, 22 cm up", "7:40, 10 cm up"]
}

test "with no patch to spare, a guess waits until one is peeled off" {
  tab = open_pool()
  put_guess(tab, 35, 7.667, 10.0)
  put_guess(tab, 50, 1.667, 20.0)
  tab.click("Patch")
  click_wall(tab, 5.0, 30.0)
  tab.click("Patch my guesses")
  expect wall_readout(tab) == "Stuck on 1 patch." and tab.is_disabled("Patch my guesses")
  expect saved_patches(tab) == ["5:00, 30 cm up", "7:40, 10 cm up"]
  click_wall(tab, 5.0, 30.0)
  tab.click("Patch my guesses")
  expect saved_patches(tab) == ["7:40, 10 cm up", "1:40, 20 cm up"]
}

test "a dragged guess keeps its turn to be patched" {
  left = (11.833, 20.0)
  right = (0.5, 24.0)
  far = (6.0, 22.0)
  is_far_first = each(false, true)
  tab = open_pool(address: "/?job=cactus&pool=4242")
  for (hour, height) in if is_far_first { [far, left, right] } else { [left, right, far] } {
    put_guess(tab, 20, hour, height)
  }

  drag_on_wall(tab, far, (0.167, 22.0))
  tab.click("Patch my guesses")
  expect saved_patches(tab, job: :cactus, seed: 4242).join(" and ")
    == if is_far_first { "12:10, 22 cm up" } else { "11:50, 20 cm up and 12:30, 24 cm up" }
}

test "a wrong guess that isn't ruled out is patched like a right one" {
  tab = open_marked_fills(:cat, 59, three_fills)
  for (hour, height) in [(10.667, 18.0), (9.167, 20.0), (11.167, 10.0), (1.667, 8.0)] {
    put_guess(tab, 50, hour, height)
  }

  tab.click("Patch my guesses")
  expect wall_readout(tab) == "Stuck on 4 patches."
    and tab.texts(css(".meter strong")) == ["853 L", "3"]
  run_fill(tab, button: "Try the final fill")
  expect account(tab) == ["400 L", "0 L", "220 L", "180 L"]

  tab.click("Patch")
  click_wall(tab, 10.667, 18.0)
  tab.click("Chalk 50")
  drag_on_wall(tab, (10.667, 18.0), (1.5, 18.0))
  tab.click("Patch my guesses")
  expect wall_readout(tab) == "Stuck on 1 patch."
  run_fill(tab, button: "Try the final fill")
  expect tab.is_visible("It holds!")
}

test "guesses are patched only between fills, and the patch outlasts a reload and a drag" {
  set_time_limit(120s)
  tab = open_pool()
  put_guess(tab, 50, 1.667, 20.0)
  tab.click("Run a test fill")
  wait(5s)
  expect tab.is_disabled("Patch my guesses")
  wait(1s)
  tab.press_in("Patch my guesses", "enter")
  tab.reload()
  expect has_patch_at(tab, 1.85, 20.0) and tab.is_disabled("Patch my guesses")

  tab.click("Chalk 50")
  drag_on_wall(tab, (1.667, 20.0), (4.0, 20.0))
  expect saved_patches(tab) == ["1:40, 20 cm up"] and tab.is_enabled("Patch my guesses")
  show_the_holes(tab)
  expect tab.is_disabled("Patch my guesses")
}

test "a key that's held on the button only patches, and the wall says so until the next move" {
  tab = open_pool(address: "/?job=thumbtack&pool=0")
  tab.press_in("Chalk 20", "enter")
  tab.press_in(css("#wall"), "enter")
  tab.focus("Patch my guesses")
  hold_key(tab, each("enter", "space"))
  expect wall_readout(tab) == "Stuck on 1 patch." and tab.is_focused(css("#wall"))
  expect tab.texts(css(".meter strong")) == ["0 L", "0"] and tab.count(css(".forecast")) == 1

  // This rubs out the guess, and leaves its patch.
  tab.press("enter")
  expect wall_readout(tab) == ""
    and tab.count(css(".forecast")) == 0
    and has_patch_at(tab, 6.0, 20.0)
  tab.press("shift+tab")
  expect tab.is_focused("Try the final fill")
}

test "the button takes a tap, and covers none of the map, which keeps its size" {
  (window, least) = each(((1366, 768), (817.9, 236.0)), ((390, 2200), (338.0, 280.0)))
  tab = open_marked_fills(:cactus, 4242, three_fills)
  tab.resize(window.0, window.1)
  put_guess(tab, 50, 3.0, 20.0)
  (map, button) = (tab.bounding_box(css("#wall")), tab.bounding_box("Patch my guesses"))
  expect map.width >= least.0 and map.height >= least.1
  expect button.y + button.height <= map.y or button.y >= map.y + map.height

  tab.tap("Patch my guesses")
  expect wall_readout(tab) == "Stuck on 1 patch." and tab.bounding_box(css("#wall")) == map
  expect tab.bounding_box(css(".page")).height <= F64(window.1)
  expect not tab.overflows_horizontally(css("html, .repairs, .repairs header > *"))
}

test "on a phone, giving up shows the whole map, clear of the advice" {
  tab = open_pool(has_touch: true)
  tab.resize(390, 664)
  run_fill(tab)
  tab.tap("Give up")
  tab.tap("Show the holes")
  wait(1s)
  (map, briefing) = (tab.bounding_box(css("#wall")), tab.bounding_box(css(".briefing")))
  expect briefing.y == 0.0 and briefing.height <= map.y and map.y + map.height <= 664.0
  expect has_both_holes_ringed(tab)
}

test "the wall counts lines only while one is marked" {
  tab = open_pool()
  put_guess(tab, 50, 1.667, 20.0)
  run_fill(tab)
  expect tally(tab) == "" and tab.is_visible("85 L/h still to mark")
  click_graph(tab, bend_at_20_cm)
  expect tally(tab) == "1 of 1 line explained" and tab.is_visible("35 L/h still to mark")
  tab.click("Erase the mark at 20 cm")
  expect tally(tab) == ""
}

test "a guess where lines meet by chance explains three, and dragging it to the hole explains the rest" {
  tab = open_marked_fills(:cat, 59, three_fills)
  put_guess(tab, 50, 10.667, 18.0)
  expect tally(tab) == "3 of 12 lines explained"
  expect tab.is_visible("10:40, 18 cm up · 3 lines: 50, 50, 50")
  for (hour, height) in [(9.167, 20.0), (11.167, 10.0), (1.667, 8.0), (6.0, 30.0)] {
    put_guess(tab, 50, hour, height)
  }

  expect tab.is_visible("No chalk left. Drag a guess here.")
  expect tally(tab) == "10 of 12 lines explained"
  drag_on_wall(tab, (10.667, 18.0), (1.5, 18.0))
  expect tally(tab) == "12 of 12 lines explained"
}

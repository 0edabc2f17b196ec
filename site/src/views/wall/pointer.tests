import test_tabs { css, wait }
import ../../playing {
  account, chosen_tool, click_wall, drag_on_wall, has_patch_at, has_slate_at, on_wall,
  open_on_laptop, open_pool, point_at_wall, put_guess, run_fill, saved_guesses, saved_patches,
  wall_readout,
}

with test_tabs

test "a press that moves 4 pixels is a click, and one that moves 6 is a drag" {
  tab = open_on_laptop()
  (x, y) = on_wall(tab, 3.0, 30.0)
  for (pixels, left_on) in [(4.0, ""), (6.0, "3:10, 30 cm up")] {
    click_wall(tab, 3.0, 30.0)
    expect saved_patches(tab) == ["3:00, 30 cm up"]
    tab.pointer_down()
    tab.point_at(css("#wall"), x + pixels, y)
    tab.pointer_up()
    expect saved_patches(tab).join(" and ") == left_on
  }
}

test "a dragged patch moves, and stops the hole that it lands on" {
  tab = open_pool()
  click_wall(tab, 3.0, 30.0)
  drag_on_wall(tab, (3.0, 30.0), (7.667, 10.0))
  point_at_wall(tab, 5.0, 20.0)
  expect has_patch_at(tab, 7.667, 10.0) and not has_patch_at(tab, 3.0, 30.0)
  run_fill(tab)
  expect account(tab) == ["400 L", "0 L", "200 L", "200 L"]
}

test "a patch that's dragged off the map stays at its edge" {
  tab = open_on_laptop()
  click_wall(tab, 3.0, 30.0)
  tab.pointer_down()
  tab.point_at(css("#wall"), on_wall(tab, 5.0, 0.0).0, -60.0)
  tab.pointer_up()
  expect saved_patches(tab) == ["5:00, 38 cm up"]

  point_at_wall(tab, 5.0, 38.0)
  tab.pointer_down()
  tab.point_at(css("#wall"), -10.0, tab.bounding_box(css("#wall")).height + 10.0)
  tab.pointer_up()
  expect saved_patches(tab) == ["12:00, 2 cm up"]
}

test "there are two guesses for two holes, and any chalk drags one or rubs it out" {
  tab = open_pool()
  expect tab.texts(css(".tools button")) == ["Patch", "Chalk 20", "Chalk 35", "Chalk 50"]
  put_guess(tab, 20, 3.0, 30.0)
  put_guess(tab, 35, 6.0, 30.0)
  put_guess(tab, 50, 9.0, 30.0)
  expect tab.is_visible("No chalk left. Drag a guess here.") and tab.is_visible("2 patches left")
  expect [3.0, 6.0, 9.0].map(hour => has_slate_at(tab, hour, 30.0)) == [true, true, false]

  drag_on_wall(tab, (3.0, 30.0), (12.0, 10.0))
  click_wall(tab, 6.2, 31.0)
  expect saved_guesses(tab) == ["20 at 12:00, 10 cm up"] and not has_slate_at(tab, 6.0, 30.0)
  expect has_slate_at(tab, 0.0, 10.0) and has_slate_at(tab, 12.0, 10.0)
}

test "chalk never touches a patch, nor Patch a guess, which is drawn on top" {
  tab = open_pool()
  put_guess(tab, 35, 3.0, 30.0)
  tab.click("Patch")
  click_wall(tab, 3.0, 30.0)
  expect tab.is_visible("1 patch left") and has_slate_at(tab, 3.0, 30.0)
  put_guess(tab, 20, 3.0, 30.0)
  expect tab.is_visible("1 patch left") and saved_guesses(tab).is_empty()
}

test "a drag that's interrupted puts the patch back, and a second finger does nothing" {
  tab = open_pool()
  click_wall(tab, 3.0, 30.0)
  (x, y) = on_wall(tab, 3.0, 30.0)
  tab.finger_down(css("#wall"), x, y)
  tab.finger_move(css("#wall"), x + 200.0, y + 50.0)
  tab.finger_down(css("#wall"), x + 400.0, y, finger: 2)
  tab.cancel_touch()
  expect has_patch_at(tab, 3.0, 30.0) and tab.is_visible("1 patch left")
}

test "a drag keeps its own piece when another tool is chosen, and puts it back if it's interrupted" {
  tab = open_pool()
  put_guess(tab, 35, 3.0, 30.0)
  (from, to) = (on_wall(tab, 3.0, 30.0), on_wall(tab, 5.0, 10.0))
  tab.finger_down(css("#wall"), from.0, from.1)
  tab.press_in("Patch", "enter")
  tab.finger_move(css("#wall"), to.0, to.1)
  expect chosen_tool(tab) == ["Patch"] and saved_guesses(tab) == ["35 at 5:00, 10 cm up"]
  tab.cancel_touch()

  tab.click("Chalk 50")
  tab.finger_down(css("#wall"), to.0, to.1)
  expect saved_guesses(tab).size == 2
  tab.cancel_touch()
  expect saved_guesses(tab) == ["35 at 3:00, 30 cm up"] and tab.is_visible("2 patches left")
}

test "a drag keeps its own patch when the guesses are patched in the middle of it" {
  tab = open_pool()
  put_guess(tab, 50, 1.667, 20.0)
  tab.click("Patch")
  (from, to) = (on_wall(tab, 5.0, 30.0), on_wall(tab, 9.0, 10.0))
  tab.finger_down(css("#wall"), from.0, from.1)
  tab.press_in("Patch my guesses", "enter")
  tab.finger_move(css("#wall"), to.0, to.1)
  expect saved_patches(tab) == ["9:00, 10 cm up", "1:40, 20 cm up"]
    and wall_readout(tab) == "9:00, 10 cm up"
  tab.cancel_touch()
  expect saved_patches(tab) == ["1:40, 20 cm up"]
}

test "a click acts where it was pressed, even if the page scrolls under it" {
  tab = open_pool()
  tab.resize(390, 664)
  point_at_wall(tab, 7.667, 10.0)
  tab.pointer_down()
  top = tab.bounding_box(css("#wall")).y
  tab.press("up")
  wait(1s)
  scrolled = tab.bounding_box(css("#wall")).y - top
  expect scrolled > 20.0

  // In the window, this is one pixel from the press.
  (x, y) = on_wall(tab, 7.667, 10.0)
  tab.point_at(css("#wall"), x + 1.0, y - scrolled)
  tab.pointer_up()
  expect saved_patches(tab) == ["7:40, 10 cm up"]
}

test "a dragged patch stays under the pointer while the page scrolls" {
  tab = open_pool()
  tab.resize(390, 664)
  point_at_wall(tab, 3.0, 20.0)
  tab.pointer_down()
  point_at_wall(tab, 5.0, 20.0)

  // Eighty pixels are 13 cm of this map.
  tab.scroll_by(css("html"), 0.0, -80.0)
  wait(1s)
  tab.pointer_up()
  expect saved_patches(tab) == ["5:00, 33 cm up"]
}

test "patches can't be changed while the pool drains" {
  tab = open_pool()
  click_wall(tab, 3.0, 30.0)
  tab.click("Run a test fill")
  click_wall(tab, 3.0, 30.0)
  click_wall(tab, 6.0, 30.0)
  expect has_patch_at(tab, 3.0, 30.0) and tab.is_visible("1 patch left")
}

test "guesses can't be changed while the pool drains, or once the game is over" {
  tab = open_pool()
  put_guess(tab, 20, 3.0, 30.0)
  for button in each(["Run a test fill"][..], ["Give up", "Show the holes"][..]) {
    tab.click(button)
  }

  click_wall(tab, 3.0, 30.0)
  drag_on_wall(tab, (3.0, 30.0), (9.0, 30.0))
  click_wall(tab, 6.0, 30.0)
  expect saved_guesses(tab) == ["20 at 3:00, 30 cm up"] and has_slate_at(tab, 3.0, 30.0)
  expect tab.is_visible("6:00, 30 cm up")
}

test "a press during playback holds no patch, since the map can move as that ends" {
  tab = open_pool()
  click_wall(tab, 3.0, 30.0)
  tab.click("Run a test fill")
  point_at_wall(tab, 3.0, 30.0)
  tab.pointer_down()
  wait(6s)
  point_at_wall(tab, 3.0, each(30.0, 20.0))
  tab.pointer_up()
  expect tab.is_enabled("Run a test fill") and saved_patches(tab) == ["3:00, 30 cm up"]
}

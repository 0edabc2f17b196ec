import random
import test_tabs { BrowserTab, css, open_tab }
import ../playing { account, click_at, click_wall, open_pool, put_guess, run_fill, two_holes }

with test_tabs

test "the controls prop up the pool" {
  tab = open_tab("/")
  expect tab.name_of(css("#scene")) == "The pool on the roof: flat"
  tab.click("3 bricks")
  tab.type("Side", "7")
  expect tab.name_of(css("#scene")) == "The pool on the roof: 3 bricks at 7 o’clock"
}

fn click_left_of_pool(tab: BrowserTab) {
  box = tab.bounding_box(css("#scene"))
  click_at(tab, "#scene", (box.width * 0.19, box.height * 0.36))
}

test "a click on the left of a flat pool puts bricks under 9 o'clock" {
  tab = open_tab("/")
  click_left_of_pool(tab)
  expect tab.name_of(css("#scene")) == "The pool on the roof: 2 bricks at 9 o’clock"
  expect tab.value("Side") == "9"
}

test "the suggested tilt gives each of the holes a bend of its own" {
  // This pool has holes of 50 and 35 L/h at 16 cm, and one of 20 L/h at 26 cm.
  tab = open_pool(address: "/?job=darts&pool=1")
  tab.click("Suggest a tilt")
  run_fill(tab)
  expect tab.texts(css("h3")) == ["35 cm, 2 bricks at 1 o’clock"]
  for _ in 0..25 {
    tab.press_in(css("#graph"), "shift+down")
    tab.press("enter")
  }

  expect tab.texts(css(".marks button")) == ["27.8 cm", "25.3 cm", "16.1 cm"]
}

fn prop(tab: BrowserTab) -> List<Text> {
  tab.texts(css(".controls .segmented [aria-pressed=true]"))
}

test "the bricks that the page picks keep a thrifty player within the target, and chosen ones stay" {
  tab = open_pool()
  run_fill(tab)
  tab.type("Depth", "230")
  for (side, loss) in [("6", "114 L"), ("9", "111 L")] {
    tab.type("Side", side)
    expect prop(tab) == ["1 brick"]
    run_fill(tab)
    expect account(tab)[1..3] == ["0 L", loss]
  }

  expect tab.texts(css(".meter dd"))[0] == "525 L of 650 L"
  tab.click("3 bricks")
  tab.type("Side", "1")
  expect prop(tab) == ["3 bricks"]

  tab.visit("/?job=thumbtack&pool=0")
  tab.type("Side", "6")
  expect prop(tab) == ["2 bricks"]
}

test "beyond the first job, the slider and the picture both put one brick under a flat pool" {
  set_time_limit(120s)
  tab = open_pool(address: "/?job={each("skewers", "darts", "cat", "cactus")}&pool=0")
  tab.type("Side", "6")
  expect prop(tab) == ["1 brick"]
  tab.click("Flat")
  click_left_of_pool(tab)
  expect prop(tab) == ["1 brick"] and tab.value("Side") == "9"
}

const flat_and_full = "400 mm, Flat, side 3"

fn settings(tab: BrowserTab) -> Text {
  "{tab.value("Depth")} mm, {prop(tab).join(" and ")}, side {tab.value("Side")}"
}

fn set_a_shallow_tilt(tab: BrowserTab) {
  tab.type("Depth", "250")
  tab.click("1 brick")
  tab.type("Side", "6")
}

test "controls that haven't been run outlast a reload and a visit to another pool" {
  tab = open_pool()
  set_a_shallow_tilt(tab)
  tab.reload()
  expect settings(tab) == "250 mm, 1 brick, side 6"
  expect tab.is_visible("The deep end starts at 27.5 cm.")
  tab.visit("/?job=skewers&pool=3")
  expect settings(tab) == flat_and_full
  tab.back()
  run_fill(tab)
  expect tab.texts(css(".meter strong")) == ["134 L", "1"]
}

test "a new pool starts flat and full, and so does the link of the one that was left" {
  tab = open_pool()
  set_a_shallow_tilt(tab)
  run_fill(tab)
  tab.click("The cat, 0 stars")
  tab.click("Leave")
  expect settings(tab) == flat_and_full
  tab.reload()
  expect settings(tab) == flat_and_full
  tab.visit(two_holes)
  expect settings(tab) == flat_and_full
}

type Change = depth | bricks | side | flat | picture | suggestion | fill

test "after any use of the controls, the whole page comes back as it was left" {
  set_time_limit(180s)
  tab = open_pool()
  var rng = random.new(each(1, 2))
  for change in rng.sample(Change.all, Change.all.size) {
    match change {
      :depth => tab.type("Depth", "{80 + 10 * rng.below(33)}")
      :bricks => tab.click((1 + rng.below(3)).with_noun("brick", "bricks"))
      :side => tab.type("Side", "{1 + rng.below(12)}")
      :flat => tab.click("Flat")
      :picture => click_left_of_pool(tab)
      :suggestion => tab.click("Suggest a tilt")
      :fill => run_fill(tab)
    }

    tab.hover(css("h1"))
    left = tab.screen()
    if rng.below(2) == 0 {
      tab.reload()
    } else {
      tab.visit("/?job=skewers&pool=3")
      tab.type("Side", "{1 + rng.below(12)}")
      tab.back()
    }

    expect tab.screen() == left
  }
}

const saved_without_controls = `{"diaries":[{"job":"skewers","seed":2,"runs":[`
  + `{"setup":{"depth":380,"tilt":{"bricks":2,"side":8}},"patches":[]}],`
  + `"patches":[{"bearing":10,"height":200}],"marks":[{"fill":0,"level":199}],"has_given_up":false}]}`

test "a game that was saved without its controls opens flat and full, with all that it had" {
  tab = open_pool()
  tab.store(:session, "diaries", saved_without_controls, is_heard: false)
  tab.reload()
  expect settings(tab) == flat_and_full
  expect tab.texts(css(".meter strong, .marks button, .kit"))
    == ["231 L", "1", "19.9 cm", "1 patch left"]
}

fn forecast(tab: BrowserTab) -> List<Text> { tab.texts(css(".forecast")) }

test "the forecast goes by the guesses, the controls and the patches that are on now" {
  tab = open_pool()
  expect forecast(tab).is_empty()
  put_guess(tab, 50, 1.667, 20.0)
  expect forecast(tab) == ["By your chalk, this loses 200 L."]
  run_fill(tab)
  expect tab.texts(css(".meter strong"))[0] == "300 L"
  put_guess(tab, 35, 7.667, 10.0)
  expect forecast(tab) == ["By your chalk, this loses 300 L."]
  tab.click("2 bricks")
  expect forecast(tab) == ["By your chalk, this loses 338 L."]
  expect tab.is_visible("50 L will slop over the rim.")
  tab.click("Patch")
  click_wall(tab, 7.667, 10.0)
  expect forecast(tab) == ["By your chalk, this loses 162 L."]
  run_fill(tab)
  expect tab.texts(css(".meter strong"))[0] == "462 L"
}

test "the forecast rounds up, as the fill's account does" {
  // Three bricks at 2 o'clock leave the lower hole 10.1 cm above the deep end, so 48.2 L leaks.
  tab = open_pool()
  put_guess(tab, 35, 7.667, 10.0)
  tab.type("Depth", "80")
  tab.click("3 bricks")
  tab.type("Side", "2")
  expect forecast(tab) == ["By your chalk, this loses 49 L."]
  run_fill(tab)
  expect account(tab)[2] == "49 L"
}

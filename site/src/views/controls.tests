import test_tabs { css, open_tab }

with test_tabs

test "the controls prop up the pool" {
  tab = open_tab("/")
  expect tab.name_of(css("#scene")) == "The pool on the roof: flat"
  tab.click("3 bricks")
  tab.type("Side", "7")
  expect tab.name_of(css("#scene")) == "The pool on the roof: 3 bricks at 7 o’clock"
}

test "a click on the left of a flat pool puts bricks under 9 o'clock" {
  tab = open_tab("/")
  box = tab.bounding_box(css("#scene"))
  tab.point_at(css("#scene"), box.width * 0.19, box.height * 0.36)
  tab.pointer_down()
  tab.pointer_up()
  expect tab.name_of(css("#scene")) == "The pool on the roof: 2 bricks at 9 o’clock"
  expect tab.value("Side") == "9"
}

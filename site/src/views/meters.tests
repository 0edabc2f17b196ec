import test_tabs { BrowserTab, css, wait }
import ../playing { account, open_pool, run_fill }

with test_tabs

fn is_flooded(tab: BrowserTab) -> Bool {
  box = tab.bounding_box(css("#scene"))
  color = tab.color_at(css("#scene"), box.width * 0.47, box.height * 0.93)
  color.b > color.r
}

test "the fills add up, and the neighbor's room floods" {
  tab = open_pool()
  expect tab.texts(css(".meter dd")) == ["0 L of 650 L", "0 of 5"]
  expect not is_flooded(tab)
  run_fill(tab)
  run_fill(tab)
  tab.type("Depth", "150")
  run_fill(tab)
  expect tab.texts(css(".meter dd")) == ["650 L of 650 L", "3 of 5"]
  expect tab.count(css(".meter.over")) == 0 and tab.is_visible("These were my good slippers.")

  run_fill(tab)
  wait(1s)
  expect tab.texts(css(".meter.over dd")) == ["700 L of 650 L"] and is_flooded(tab)
  expect tab.is_visible("That does it. I’m writing to the landlord.")
}

test "the total follows the draining pool, even while an earlier graph is showing" {
  tab = open_pool()
  run_fill(tab)
  tab.click("Run a test fill")
  wait(2s)
  leaked = account(tab)[2].cut(' ').0.to_int() else panic("it's a number")
  tab.click("Fill 1")
  expect 0 < leaked < 300
  expect tab.texts(css(".meter strong")) == ["{300 + leaked} L", "2"]
}

test "a part of a liter counts as lost, and the total is rounded only once" {
  // Three bricks at 8 o'clock leave this pool's lowest hole at the deep end, 6 cm up. A tipped
  // cylinder holds 9.4 L below that, so each fill loses 70.6 L.
  tab = open_pool(address: "/?job=cat&pool=0")
  tab.type("Depth", "80")
  tab.click("3 bricks")
  tab.type("Side", "8")
  for total in ["71 L", "142 L", "212 L"] {
    run_fill(tab)
    expect account(tab) == ["80 L", "0 L", "71 L", "9 L"]
    expect tab.texts(css(".meter strong"))[0] == total
  }
}

test "what slops over is on the meter at once, and the total ends right if nothing is skipped" {
  tab = open_pool()
  tab.type("Depth", "380")
  tab.click("2 bricks")
  tab.type("Side", "8")
  tab.click("Run a test fill")
  expect tab.texts(css(".meter strong")) == ["30 L", "1"]
  wait(7s)
  expect tab.texts(css(".meter strong")) == ["231 L", "1"]
  tab.click("Run a test fill")
  expect tab.texts(css(".meter strong")) == ["261 L", "2"]
}

import test_tabs { css, wait }
import ../playing { account, open_pool, run_fill }

with test_tabs

test "each fill keeps its own account of the water" {
  tab = open_pool()
  tab.type("Depth", "250")
  run_fill(tab)
  tab.type("Depth", "380")
  tab.click("2 bricks")
  tab.type("Side", "8")
  expect tab.is_visible("30 L will slop over the rim.")
  run_fill(tab)

  // The lower hole is 10 degrees from the bricks, so it has risen by 9.9 cm.
  expect tab.texts(css("h3")) == ["38 cm, 2 bricks at 8 o’clock"]
  expect account(tab) == ["380 L", "30 L", "201 L", "149 L"]
  tab.click("Fill 1")
  expect tab.texts(css("h3")) == ["25 cm, flat"]
  expect account(tab) == ["250 L", "0 L", "150 L", "100 L"]
}

test "the account adds up while the pool drains, and no second fill can start meanwhile" {
  tab = open_pool()
  tab.click("3 bricks")
  tab.type("Side", "2")
  tab.double_click("Run a test fill")
  var leaked = 0
  for _ in 0..3 {
    wait(1300ms)
    liters = account(tab).map(text => text.cut(' ').0.to_int() else panic("it's a number"))
    expect liters[0] == liters[1] + liters[2] + liters[3] and liters[2] > leaked
    expect tab.is_disabled("Run a test fill")
    leaked = liters[2]
  }

  wait(3s)
  expect tab.is_enabled("Run a test fill") and tab.texts(css("[role=tab]")) == ["Fill 1"]
}

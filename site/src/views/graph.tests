import test_tabs { BrowserTab, css }
import ../playing { click_graph, hold_key, open_pool, run_fill }

with test_tabs

// These are on the graph of a flat, full fill. The first two miss their bends by a few pixels.
const near_20_cm_bend = (0.41, 0.66)
const near_10_cm_bend = (0.87, 0.95)
const straight_stretch = (0.2, 0.35)

fn marks(tab: BrowserTab) -> List<Text> { tab.texts(css(".marks button")) }

test "a click near a bend marks it, and one on a straight stretch doesn't" {
  tab = open_pool()
  run_fill(tab)
  click_graph(tab, straight_stretch)
  expect tab.is_visible("There’s no new bend here.") and marks(tab).is_empty()
  expect tab.is_visible("85 L/h still to mark")

  click_graph(tab, near_20_cm_bend)
  click_graph(tab, near_20_cm_bend)
  expect marks(tab) == ["20 cm"] and tab.is_visible("35 L/h still to mark")
  click_graph(tab, near_10_cm_bend)
  expect marks(tab) == ["20 cm", "10 cm"] and tab.is_visible("Every bend is marked")

  tab.click("Erase the mark at 20 cm")
  expect marks(tab) == ["10 cm"] and tab.is_visible("50 L/h still to mark")
}

test "the keys follow the curve, and stop at its ends" {
  tab = open_pool()
  tab.type("Depth", "210")
  run_fill(tab)
  expect tab.is_focused(css("#graph"))
  tab.press("up")
  expect tab.is_visible("21 cm, leaking 85 L/h")
  tab.press("shift+down")
  tab.press("down")
  expect tab.is_visible("19.9 cm, leaking 35 L/h")
  tab.press("enter")
  expect marks(tab) == ["20 cm"]
  for _ in 0..12 { tab.press("shift+down") }
  expect tab.is_visible("10 cm, leaking 0 L/h")
}

test "a bend can't be marked before the water gets there, and marks stay with their own fill" {
  tab = open_pool()
  tab.click("Run a test fill")
  click_graph(tab, near_10_cm_bend)
  tab.click("Skip to the end")
  expect marks(tab).is_empty()
  click_graph(tab, near_10_cm_bend)
  run_fill(tab)
  expect marks(tab).is_empty()
  tab.click("Fill 1")
  expect marks(tab) == ["10 cm"]
}

test "a held arrow goes on moving, but a held Enter doesn't deny the bend that it marked" {
  tab = open_pool()
  tab.type("Depth", "210")
  run_fill(tab)
  for _ in 0..5 { hold_key(tab, "down") }
  hold_key(tab, "enter")
  expect marks(tab) == ["20 cm"] and tab.is_visible("20 cm, leaking 35 L/h")
}

test "the browser's shortcuts don't move the graph's cursor or mark a bend" {
  tab = open_pool()
  tab.type("Depth", "210")
  run_fill(tab)
  tab.press("alt+right")
  expect not tab.has_text(css(".logbook"), "leaking")
  tab.press("shift+down")
  tab.press("ctrl+enter")
  expect tab.is_visible("20 cm, leaking 35 L/h") and marks(tab).is_empty()
  tab.press("enter")
  expect marks(tab) == ["20 cm"]
}

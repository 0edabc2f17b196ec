import test_tabs { css }
import ../playing { open_pool }

with test_tabs

test "the help opens and closes" {
  tab = open_pool()
  tab.click("How to play")
  expect tab.is_visible("Back to the roof") and tab.has_text(css(".help"), "Chalk a guess.")
  expect tab.has_text(css(".help"), "Patch my guesses sticks a patch on each guess")
  tab.press("escape")
  expect not tab.is_visible("Back to the roof")
}

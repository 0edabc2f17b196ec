import test_tabs { css }
import ./playing { click_graph, click_wall, open_pool }

with test_tabs

test "Back from another pool's link returns to the game that was under way" {
  tab = open_pool()
  playing.run_fill(tab)
  click_graph(tab, 0.87, 0.95)
  click_wall(tab, 7.667, 10.0)
  tab.visit("/?job=cat&pool=3")
  tab.back()
  expect tab.texts(css(".meter strong, .marks button, .kit"))
    == ["300 L", "1", "10 cm", "1 patch left"]
}

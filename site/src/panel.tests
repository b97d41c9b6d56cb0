import test_tabs { css }
import ./playing { answer, open_back, sew }

with test_tabs

test "on a phone held sideways, a solved puzzle's panel stays on the screen" {
  tab = open_back()
  tab.resize(667, 375)
  sew(tab, answer)
  panel = tab.bounding_box(css(".work"))
  expect panel.x + panel.width <= 667.0
}

import test_tabs { css }
import ./helpers { open_game }

with test_tabs

test "on a phone held sideways, the help opens at its beginning" {
  tab = open_game(has_touch: true)
  tab.resize(844, 390)
  tab.tap("How to play")
  expect tab.bounding_box(css(".help h2")).y >= 0.0
}

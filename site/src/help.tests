import test_tabs { BrowserTab, css }
import ./helpers { open_game }

with test_tabs

test "on a phone held sideways, the help opens at its beginning" {
  tab = open_game(has_touch: true)
  tab.resize(844, 390)
  tab.tap("How to play")
  expect tab.bounding_box(css(".help h2")).y >= 0.0
}

fn is_in_view(tab: BrowserTab, target: Str) -> Bool {
  (box, frame) = (tab.bounding_box(target), tab.bounding_box(css(".help")))
  frame.y <= box.y and box.y + box.height <= frame.y + frame.height
}

test "in any window, the help is read from the top, and the keys can reach its end and close it" {
  set_time_limit(120s)
  tab = open_game(has_touch: each(false, true))
  for (width, height) in [(320, 480), (360, 640), (568, 320), (1280, 560), (1280, 800)] {
    tab.resize(width, height)
    tab.press("?")
    expect is_in_view(tab, css(".help h2")) and is_in_view(tab, css(".help h2 + p"))
    tab.press("tab")
    expect is_in_view(tab, "Back to the bowl")
    tab.press("enter")
    expect not tab.is_visible("Back to the bowl")
  }
}

import test_tabs { css, open_tab, wait }

with test_tabs

test "the page opens on the first bowl" {
  tab = open_tab("/")
  wait(1s)
  expect tab.texts(css("h2")) == ["First Frost"]
}

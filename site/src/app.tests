import test_tabs { css, open_tab }

with test_tabs

test "the page opens on a grid with one portion drawn" {
  tab = open_tab("/")
  expect tab.count(css(".board .dots")) == 1
  expect tab.count(css(".board .shown")) == 1
}

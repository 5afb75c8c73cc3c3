import test_tabs { css, open_tab }

with test_tabs

test "the page opens on an invented crowd" {
  tab = open_tab("/")
  expect tab.count(css(".round-earlier .person")) == 60
  expect tab.texts(css(".round-title")) == ["Monday"]
}

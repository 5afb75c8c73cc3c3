import test_tabs { css, open_tab }

with test_tabs

test "the page opens on an invented crowd, an empty stage and a sealed envelope" {
  tab = open_tab("/")
  expect tab.count(css(".round-earlier .person")) == 50
  expect tab.count(css(".on-stage")) == 0
  expect tab.texts(css(".round-title")) == ["Monday"]
  expect tab.is_visible("Tuesday: no peeking")
}

test "the button and the slider hook people onto the stage" {
  tab = open_tab("/")
  tab.click("Hook the worst 10")
  expect tab.count(css(".on-stage")) == 10 and tab.count(css(".gap")) == 10
  expect tab.is_visible("The 10 worst cases in town")
  tab.type("Seats on stage", "1")
  expect tab.count(css(".on-stage")) == 1
}

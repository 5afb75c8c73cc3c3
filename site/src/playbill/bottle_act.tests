import test_tabs { BrowserTab, css, open_tab }
import ../classroom { click_all }

with test_tabs

test "the finale leads to a bottle, whose Trial day is sealed until the envelope is opened" {
  tab = open_tab("/")
  click_all(tab, ["V A fair test", "Toss the coins", "Open the envelope", "Run 200 trials"])
  stage = classroom.on_stage(tab).sorted()
  tab.click("Try a mystery bottle")
  expect tab.is_visible("Trial day: no peeking") and tab.count(css(".theater .prop")) == 0
  expect tab.has_text(css(".story"), "takes away 5 hiccups") and tab.is_focused("Toss the coins")

  tab.click("Toss the coins")
  expect classroom.on_stage(tab).sorted() == stage
  expect tab.texts(css(".sign")) == ["Given the mystery bottle", "Given nothing"]
  expect tab.count(css(".on-stage:has(.role-patient) .prop-bottle")) == 6
  expect tab.count(css(".theater .prop")) == 6
  expect tab.count(css(".thread, .round-later, .result strong")) == 0

  tab.click("Open the envelope")
  expect tab.texts(css(".round-title")) == ["Monday", "Trial day"]
  expect tab.count(css(".thread")) == 50 and not tab.is_visible("Toss again")
  expect tab.count(css("[data-tip*=Tuesday]")) == 0
}

test "loaded scores get no bottle, but the offer of a new crowd" {
  tab = classroom.open("Al,10,4\nBo,9,8\nCy,2,3\nDi,1,1")
  click_all(tab, ["V A fair test", "Toss the coins", "Open the envelope", "Run 200 trials"])
  tab.click("Try a mystery bottle")
  expect tab.has_text(css(".story"), "can't invent a day for real people")
  expect tab.texts(css(".story button")) == ["Invent a new crowd"]
  click_all(tab, ["II The cure", "Award the Lucky Sock"])
  expect classroom.results(tab)[..2] == ["The 2 on stage", "average 9.5 → 6"]

  click_all(tab, ["VI The mystery bottle", "Invent a new crowd"])
  expect tab.count(css(".person")) == 50 and tab.is_focused("Toss the coins")
  expect tab.is_visible("On trial: the mystery bottle")
}

test "a bottle needs two people on the stage" {
  tab = classroom.still_town(1)
  expect tab.is_visible("We need more patients!") and tab.count(css("#next")) == 0
}

import test_tabs { css, open_tab }
import ../classroom { click_all }

with test_tabs

test "a new crowd starts the show again" {
  tab = classroom.open()
  tab.type("Seats on stage", "3")
  tab.click("New crowd")
  tab.click("A village of 25")
  expect tab.count(css(".person")) == 25 and classroom.on_stage(tab).is_empty()
}

test "each new crowd has new scores" {
  tab = open_tab("/")
  var seen = Set<List<Text>>()
  for _ in 0..3 {
    click_all(tab, ["New crowd", "A village of 25", "IV The trick"])
    tab.type("Seats on stage", "25")
    seen.add(tab.texts(css(".placard .score")))
  }

  expect seen.size == 3
}

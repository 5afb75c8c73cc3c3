import test_tabs { css, open_tab }
import ../classroom

with test_tabs

test "the best cases get worse, while the whole class barely moves" {
  tab = classroom.open()
  tab.click("IV The trick")
  expect classroom.results(tab) == [
    "The worst 2", "average 19.5 → 15.5", "4 better",
    "The best 2, given nothing", "average 4.5 → 8", "3.5 worse",
    "All 8 together", "average 12.5 → 12.8", "0.3 worse",
  ]
  expect tab.texts(css(".average.role-best text")) == ["avg 4.5", "avg 8"]
  expect not tab.is_visible("How much is luck?")
}

test "scores below zero are averaged like any others" {
  tab = classroom.open("Al,-3,-1\nBo,-2.5,-2\nCy,0,-1", worst: "Score low")
  tab.click("IV The trick")
  expect classroom.results(tab) == [
    "The worst 2", "average -2.75 → -1.5", "1.25 better",
    "The best 1, given nothing", "average 0 → -1", "1 worse",
    "All 3 together", "average -1.83 → -1.33", "0.5 better",
  ]
}

test "with everyone on stage, nobody is left to be the best" {
  tab = classroom.open()
  tab.click("IV The trick")
  tab.type("Seats on stage", "8")
  expect tab.texts(css(".result span")) == ["The worst 8", "All 8 together"]
}

test "without luck there's no miracle, and the same luck brings the same one back" {
  tab = open_tab("/")
  tab.click("IV The trick")
  at_first = classroom.results(tab)
  tab.type("How much is luck?", "0")
  expect tab.texts(css(".result strong")) == ["no change", "no change", "no change"]
  tab.type("How much is luck?", "60")
  expect classroom.results(tab) == at_first and at_first[2].ends_with("better")
}

test "when it's all luck, the patients' ordinary day is the same as anyone's" {
  tab = open_tab("/")
  tab.click("IV The trick")
  tab.type("How much is luck?", "100")
  expect tab.has_text(css(".story"), "On an ordinary day, our patients average 15.")
}

test "a new crowd has the usual luck again" {
  tab = open_tab("/")
  tab.click("IV The trick")
  tab.type("How much is luck?", "10")
  classroom.click_all(tab, ["New crowd", "A village of 25", "IV The trick"])
  expect tab.value("How much is luck?") == "60" and classroom.on_stage(tab).size == 6
}

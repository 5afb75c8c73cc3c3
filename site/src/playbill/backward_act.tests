import test_tabs { css }
import ../classroom

with test_tabs

test "reversing time hooks June's worst, who were better in May" {
  tab = classroom.open()
  tab.click("III Backward")
  tab.click("Reverse time")
  expect classroom.on_stage(tab) == ["Bo", "Flo"]
  expect tab.texts(css(".placard .score")) == ["19→18", "21→7"]
  expect classroom.thread(tab, 6) == [21.0, 7.0]
  expect tab.texts(css(".average text")) == ["avg 20", "avg 12.5"]
  expect tab.is_visible("It cures the past! 7.5 fewer points!")
  expect classroom.results(tab) == [
    "The worst 2, forward", "average 19.5 → 15.5", "4 better",
    "The worst 2, backward", "average 20 → 12.5", "7.5 better",
  ]

  tab.click("Run forward")
  expect classroom.on_stage(tab) == ["Al", "Bo"]
}

test "the tie that's announced is in the round that's treated as first" {
  tab = classroom.open("9,1\n8,6\n3,6\n2,6")
  tab.click("III Backward")
  expect tab.is_visible("Nobody is tied for the last seat.")
  tab.click("Reverse time")
  expect tab.is_visible("A tie! 3 people on 6, and 2 seats left.")
  tab.click("None go up")
  expect tab.has_text(css(".story"), "Nobody is on stage in this direction.")
}

test "a class that really improved gets no backward miracle" {
  tab = classroom.open("19,9\n18,7\n13,4\n12,1")
  tab.click("III Backward")
  tab.click("Reverse time")
  expect classroom.results(tab)[5] == "10.5 worse"
  expect tab.has_text(css(".story"), "No backward miracle this time.")
}

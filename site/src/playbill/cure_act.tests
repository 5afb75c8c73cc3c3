import test_tabs { css }
import ../classroom

with test_tabs

test "the chosen cure goes on each patient's head, once it's awarded" {
  tab = classroom.open()
  tab.click("Hook the worst 2")
  tab.click("On to the cure")
  expect tab.is_focused("Award the Lucky Sock")
  tab.click("Duck")
  expect tab.count(css(".theater .prop")) == 0
  tab.click("Award the Stern Duck")
  expect tab.count(css(".theater .prop")) == 2 and tab.count(css(".on-stage .prop-duck")) == 2
}

test "whichever cure is awarded, the scores and the miracle are the same" {
  cure = each(Cure.all)
  tab = classroom.open()
  tab.type("Seats on stage", "5")
  tab.click("On to the cure")
  tab.click(cure.label)
  tab.click("Award {cure.title}")
  expect classroom.results(tab) == ["The 5 on stage", "average 16.8 → 13", "3.8 points better"]
  expect tab.texts(css(".average text")) == ["avg 16.8", "avg 13"]
  expect tab.texts(css(".placard .score")).sorted() == ["15→10", "15→15", "15→9", "18→19", "21→12"]
  expect tab.is_visible("A miracle! 3.8 fewer points!") and tab.is_visible("3 of 5 improved.")
  expect tab.count(css(".on-stage .glad")) == 3 and tab.count(css(".on-stage .glum")) == 1
}

test "each thread joins a person's two scores, and lights up with them" {
  tab = classroom.open()
  tab.click("II The cure")
  tab.click("Award the Lucky Sock")
  expect classroom.thread(tab, 1) == [21.0, 12.0] and classroom.thread(tab, 6) == [7.0, 21.0]
  expect tab.count(css(".thread.role-patient")) == 2
  tab.hover(css(".on-stage", text: "18→19Bo"))
  expect tab.count(css(".spotlit")) == 1 and tab.count(css(".spotlit:nth-child(2)")) == 1
}

test "the second round is nowhere in the picture until the cure is awarded" {
  tab = classroom.open()
  tab.click("II The cure")
  expect tab.count(css(".round-later, .thread, [data-tip*=June]")) == 0
  tab.click("Award the Lucky Sock")
  expect tab.count(css("[data-tip='Flo: May 7, June 21']")) == 2
}

test "where low scores are worst, a rise is the miracle" {
  tab = classroom.open(worst: "Score low")
  tab.click("II The cure")
  tab.click("Award the Lucky Sock")
  expect tab.is_visible("A miracle! 3.5 more points!")
}

test "no miracle is claimed when the patients get worse" {
  tab = classroom.open("9,12\n8,8\n1,1")
  tab.click("II The cure")
  tab.click("Award the Lucky Sock")
  expect tab.is_visible("No miracle today. No refunds!")
  expect classroom.results(tab)[2] == "1.5 points worse"
}

test "there's no cure to award on an empty stage" {
  tab = classroom.open()
  tab.click("II The cure")
  tab.type("Seats on stage", "0")
  expect tab.is_visible("We need more patients!") and tab.count(css("#next")) == 0
}

test "no miracle is claimed, in either direction of time, when nothing changes" {
  tab = classroom.open("9,9\n8,8\n1,1")
  tab.click("II The cure")
  tab.click("Award the Lucky Sock")
  expect tab.is_visible("No miracle today. No refunds!") and tab.is_visible("Oh dear. It flopped.")
  tab.click("Now try it backward")
  tab.click("Reverse time")
  expect tab.has_text(css(".story"), "No backward miracle this time.")
}

test "rounding doesn't make a flop of a cure after which everyone improved" {
  tab = classroom.open("18.3,18.26\n17.9,17.86\n12.1,12.2")
  tab.click("II The cure")
  tab.click("Award the Lucky Sock")
  expect tab.is_visible("2 of 2 improved.") and tab.is_visible("average 18.1 → 18.1, rounded")
  expect classroom.results(tab)[2] == "0.04 points better"
    and tab.is_visible("It works! Or does it?")
}

test "one wild score, in either round, doesn't spoil the other averages" {
  (scores, worst, averages, change) = each(
    ("Al,0.26,0.24\nBo,0.26,0.24\nCy,0.22,27\nDi,0.21,0.23", "Score high", "0.26 → 0.24", "0.02"),
    ("Al,0.26,0.29\nBo,0.26,0.29\nCy,27,0.32\nDi,0.31,0.3", "Score low", "0.26 → 0.29", "0.03"),
  )
  tab = classroom.open(scores, worst: worst)
  tab.click("II The cure")
  tab.click("Award the Lucky Sock")
  expect classroom.results(tab)
    == ["The 2 on stage", "average {averages}", "{change} points better"]
}

import test_tabs { css, open_tab }
import ./classroom { click_all, on_stage, results }

with test_tabs

test "the page opens on an invented crowd, an empty stage and a sealed envelope" {
  tab = open_tab("/")
  expect tab.count(css(".round-earlier .person")) == 50
  expect tab.count(css(".on-stage")) == 0
  expect tab.texts(css(".round-title")) == ["Monday"]
  expect tab.is_visible("Tuesday: no peeking")
}

test "the button and the slider hook people onto the stage" {
  tab = open_tab("/")
  tab.click("Hook the worst 12")
  expect tab.count(css(".on-stage")) == 12 and tab.count(css(".gap")) == 12
  expect tab.is_visible("The 12 worst cases in town")
  tab.type("Seats on stage", "1")
  expect tab.count(css(".on-stage")) == 1
}

test "README's first show runs as it's told there" {
  tab = classroom.pasted("Name,May,June\nAl,4,9\nBo,6,11\nCy,9,5\nDi,10,6\nEd,12,12\nFlo,13,11")
  expect tab.is_visible("Ready: 6 people, from May to June.")
  click_all(tab, ["Start the show", "Hook the worst 2"])
  expect on_stage(tab) == ["Al", "Bo"]
  click_all(tab, ["On to the cure", "Award the Lucky Sock"])
  expect results(tab) == ["The 2 on stage", "average 5 → 10", "5 points better"]
  click_all(tab, ["Now try it backward", "Reverse time"])
  expect on_stage(tab) == ["Cy", "Di"]
  expect results(tab)[3..] == ["The worst 2, backward", "average 5.5 → 9.5", "4 better"]
  tab.click("Expose the trick")
  expect results(tab)[3..] == [
    "The best 2, given nothing", "average 12.5 → 11.5", "1 worse",
    "All 6 together", "average 9 → 9", "no change",
  ]
}

test "one key takes a presenter through the whole show, on a screen as small as a phone's" {
  set_time_limit(120s)
  tab = open_tab("/")
  tab.resize(360, 740)
  tab.focus("Hook the worst 12")
  for _ in 0..10 {
    tab.press("enter")
    expect not tab.overflows_horizontally(css("html"))
  }

  expect tab.is_visible("The doctor is leaving town")
  for _ in 0..5 { tab.press("enter") }
  expect tab.is_visible("You couldn't tell.") and tab.is_focused("Next bottle")
}

test "awkward scores get through every act" {
  set_time_limit(120s)
  tab = classroom.open(
    each(
      "3,3\n3,3",
      "-1000000000,1000000000\n1000000000,-1000000000\n0,0.000001",
      "0.000001,0.000002\n0.000002,0.000001\n0,0",
      "7,1\n7,2\n".repeat(250),
    )
  )
  for _ in 0..10 { tab.click(css("#next")) }
  expect tab.count(css(".coin")) == 200
}

test "random clicking breaks nothing" {
  set_time_limit(120s)
  tab = classroom.open()
  tab.set_reduced_motion(true)
  tab.click(each("I The hook", "II The cure", "III Backward", "IV The trick", "V A fair test"))
  tab.run_random_steps(40)
}

test "random clicking breaks nothing in a bottle's trial" {
  set_time_limit(120s)
  tab = open_tab("/")
  tab.set_reduced_motion(true)
  tab.click("VI The mystery bottle")
  for _ in 0..each(1, 3, 4) { tab.click(css("#next")) }
  tab.run_random_steps(30)
}

import test_tabs { BrowserTab, css, open_tab }
import ../classroom { click_all, on_stage }

with test_tabs

fn set_seats(tab: BrowserTab, seats: [Int]) {
  for count in seats { tab.type("Seats on stage", "{count}") }
}

fn open_with_seats(seats: [Int]) -> BrowserTab {
  tab = classroom.open("Al,10,4\nBo,9,8\nCy,6,7\nDi,6,2\nEd,2,9\nFlo,1,1")
  set_seats(tab, seats)
  tab
}

fn act(tab: BrowserTab) -> Text { tab.texts(css("[role=tab][aria-selected=true] b"))[0] }

fn averages(tab: BrowserTab) -> List<Text> { tab.texts(css(".result small")) }

test "Back takes back the award, then the act, then the seats" {
  tab = open_with_seats([])
  expect tab.is_disabled("Back")
  tab.type("Seats on stage", "2")
  click_all(tab, ["II The cure", "Award the Lucky Sock"])
  expect averages(tab) == ["average 9.5 → 6"]
  tab.click("Back")
  expect tab.is_focused("Award the Lucky Sock") and averages(tab).is_empty()
  expect classroom.ledger(tab).column("Round 2").join(" ")
    == "sealed sealed sealed sealed sealed sealed"
  tab.click("Back")
  expect act(tab) == "I" and on_stage(tab) == ["Al", "Bo"]
  tab.click("Back")
  expect on_stage(tab).is_empty() and tab.is_disabled("Back")
  tab.press("enter")
  expect on_stage(tab) == ["Al", "Bo"]
}

test "Back returns to the end of the act before, and Enter goes on from there" {
  tab = open_with_seats([2])
  click_all(tab, ["II The cure", "Award the Lucky Sock", "Now try it backward", "Reverse time"])
  expect on_stage(tab) == ["Bo", "Ed"] and averages(tab).last() == "average 8.5 → 5.5"
  tab.click("Back")
  expect tab.is_visible("Can it cure the past?") and on_stage(tab) == ["Al", "Bo"]
  tab.click("Back")
  expect act(tab) == "II" and averages(tab) == ["average 9.5 → 6"]
  tab.press("enter")
  expect act(tab) == "III"
}

test "Back restores a raffle with its tickets, and takes back a row of seat changes at once" {
  tab = open_with_seats([1, 2, 3])
  (raffled, tickets) = (on_stage(tab), tab.texts(css(".tie li")))
  expect raffled == ["Al", "Bo", "Cy"] or raffled == ["Al", "Bo", "Di"]
  tab.click("All go up")
  expect on_stage(tab).size == 4
  tab.click("Back")
  expect tab.texts(css(".tie [aria-pressed=true]")) == ["Raffle"]
  expect on_stage(tab) == raffled and tab.texts(css(".tie li")) == tickets
  tab.click("Back")
  expect tab.value("Seats on stage") == "0" and on_stage(tab).is_empty()
}

test "choosing the same cure again isn't a step, and nor is looking at the ledger" {
  tab = open_with_seats([2])
  click_all(tab, ["II The cure", "Duck", "Teapot", "Teapot", "Ledger", "Close", "Back"])
  expect tab.texts(css(".shelf [aria-pressed=true]")) == ["Duck"]
  tab.click("Back")
  expect tab.texts(css(".shelf [aria-pressed=true]")) == ["Sock"] and act(tab) == "II"
}

test "Back takes back the seats that an act gave out" {
  tab = open_with_seats([])
  tab.click("IV The trick")
  expect on_stage(tab) == ["Al", "Bo"]
  tab.click("Back")
  expect act(tab) == "I" and tab.value("Seats on stage") == "0" and on_stage(tab).is_empty()
}

test "the 200 trials can be taken back, and come out the same again" {
  tab = open_with_seats([4])
  click_all(tab, ["V A fair test", "Toss the coins", "Open the envelope"])
  (opened, treated) = (tab.screen(), tab.texts(css(".on-stage:has(.prop) .name")))
  tab.click("Run 200 trials")
  finale = tab.texts(css(".tally dd, .count"))
  expect finale.size == 4 and tab.count(css(".thread")) == 0
  tab.click("Back")
  expect tab.count(css(".thread")) == 6 and tab.screen() == opened
  expect tab.texts(css(".on-stage:has(.prop) .name")) == treated
  tab.click("Run 200 trials")
  expect tab.texts(css(".tally dd, .count")) == finale
}

test "Back doesn't reach past the luck slider or a new crowd" {
  tab = open_tab("/")
  tab.click("IV The trick")
  expect not tab.is_disabled("Back")
  tab.type("How much is luck?", "20")
  expect tab.is_disabled("Back")
  click_all(tab, ["Run a fair test", "Back"])
  expect act(tab) == "IV" and tab.value("How much is luck?") == "20" and tab.is_disabled("Back")
  click_all(tab, ["V A fair test", "New crowd", "A village of 25"])
  expect tab.is_disabled("Back")
}

test "a stray drag across the crowd is one step, apart from the button that hooked the stage" {
  tab = classroom.open()
  tab.click("Hook the worst 2")
  tab.point_at(css(".theater"), classroom.x_of(21.0), 540.0)
  tab.pointer_down()
  for score in [15.0, 7.0] { tab.point_at(css(".theater"), classroom.x_of(score), 540.0) }
  tab.pointer_up()
  expect on_stage(tab).size == 6
  tab.click("Back")
  expect on_stage(tab) == ["Al", "Bo"]
  tab.click("Back")
  expect on_stage(tab).is_empty()
}

test "a nudge of the seats that calls off a bottle is a step, and Back keeps its stage" {
  tab = open_tab("/")
  tab.click("VI The mystery bottle")
  set_seats(tab, [20])
  stage = on_stage(tab)
  tab.click("Toss the coins")
  set_seats(tab, [21, 20])
  tab.click("Back")
  expect act(tab) == "VI" and on_stage(tab) == stage and stage.size == 20
  expect tab.is_focused("Toss the coins") and classroom.scoreboard(tab) == ["1 20 called off"]
  tab.click("Back")
  expect act(tab) == "VI" and on_stage(tab).size == 12
}

test "Back stays in act VI after such a nudge, though the seats were set in another act" {
  tab = open_tab("/")
  tab.click("Hook the worst 12")
  stage = on_stage(tab)
  click_all(tab, ["VI The mystery bottle", "Toss the coins"])
  set_seats(tab, [13, 12])
  tab.click("Back")
  expect act(tab) == "VI" and on_stage(tab) == stage and stage.size == 12
}

test "a button in the story that invents a crowd leaves nothing to take back" {
  tab = open_with_seats([2])
  click_all(tab, ["VI The mystery bottle", "Invent a new crowd"])
  expect act(tab) == "VI" and tab.is_disabled("Back")
  click_all(tab, ["V A fair test", "Toss the coins", "Open the envelope", "Run 200 trials"])
  tab.click("Try a bigger trial")
  expect on_stage(tab).size == 50 and tab.is_disabled("Back") and tab.is_focused("Toss the coins")
}

test "Enter doesn't go on going back in a scene that has no main button" {
  tab = open_with_seats([1])
  click_all(tab, ["V A fair test", "I The hook", "Back"])
  expect tab.is_visible("We need more patients!")
  tab.press("enter")
  expect act(tab) == "V"
}

test "Back is on the screen, in the same place, all through the show" {
  set_time_limit(120s)
  (width, height) = each((1280, 720), (360, 640))
  tab = open_tab("/")
  tab.set_reduced_motion(true)
  tab.resize(width, height)
  back = tab.bounding_box("Back")
  expect back.x >= 0.0 and back.y >= 0.0 and back.y + back.height < 60.0
  expect not tab.bounding_boxes(css("h1, .desk > button, [role=tab]")).any(it => it.overlaps(back))
  tab.focus("Hook the worst 12")
  for _ in 0..16 {
    tab.press("enter")
    expect tab.bounding_box("Back") == back
  }
}

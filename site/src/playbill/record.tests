import test_tabs { BrowserTab, css, open_tab }
import ../classroom { click_all }

with test_tabs

const moral = "Picking the best toss is the doctor's trick again."

// Opens the envelope on Al and Bo, and returns the gap that the record should have.
fn open_envelope(tab: BrowserTab) -> Text {
  is_al_treated = tab.texts(css(".on-stage:has(.prop) .name")) == ["Al"]
  tab.click("Open the envelope")
  if is_al_treated { "5 ahead" } else { "5 behind" }
}

// Returns the tab, and the rows that its record should have.
fn two_tosses() -> (BrowserTab, List<Text>) {
  tab = classroom.open("Al,10,4\nBo,9,8\nCy,2,3\nDi,1,1")
  click_all(tab, ["V A fair test", "Toss the coins"])
  expect tab.is_visible("This is toss 1.") and not tab.is_visible(moral)
  first = open_envelope(tab)
  expect classroom.record(tab) == ["1 2 {first}"] and not tab.is_visible(moral)
  tab.click("Toss again")
  expect tab.is_visible("This is toss 2.") and tab.is_visible(moral)
  second = open_envelope(tab)
  (tab, ["1 2 {first}", "2 2 {second}"])
}

test "the record lists the class's tosses, and not the 200 repeats" {
  (tab, rows) = two_tosses()
  expect classroom.record(tab) == rows and tab.is_visible(moral)
  tab.click("Run 200 trials")
  expect classroom.record(tab) == rows and tab.is_visible(moral)
}

test "a toss that's called off stays on the record, and no gap shows while one is sealed" {
  (tab, rows) = two_tosses()
  click_all(tab, ["Run 200 trials", "Toss again"])
  tab.type("Seats on stage", "4")
  click_all(tab, ["II The cure", "Duck", "V A fair test", "Toss the coins"])
  expect tab.is_visible("This is toss 4.") and tab.count(css(".record")) == 0
  expect not ["ahead", "behind", "dead heat"].any(it => tab.screen().contains(it))

  tab.click("Open the envelope")
  announced = tab.texts(css(".story p strong"))[0].replace("The cure is ", "")
  expect classroom.record(tab) == rows + ["3 2 not opened", "4 4 {announced[..announced.size - 1]}"]

  click_all(tab, ["New crowd", "A village of 25", "V A fair test", "Toss the coins"])
  expect tab.is_visible("This is toss 1.")
  tab.click("Open the envelope")
  expect classroom.record(tab).size == 1 and classroom.record(tab)[0].starts_with("1 6 ")
}

test "Back returns to an earlier toss, and leaves the later one on the record" {
  (tab, rows) = two_tosses()
  tab.click("Back")
  expect tab.is_visible("This is toss 2.") and tab.is_focused("Open the envelope")
  expect not ["ahead", "behind", "dead heat"].any(it => tab.screen().contains(it))
  tab.click("Back")
  expect tab.is_visible("This is toss 1.") and classroom.record(tab) == rows
  expect tab.is_visible("The cure is {rows[0][4..]}.") and tab.is_visible(moral)

  click_all(tab, ["Back", "Back", "Toss the coins", "Back", "Toss the coins"])
  expect tab.is_visible("This is toss 4.")
  fourth = open_envelope(tab)
  expect classroom.record(tab) == rows + ["3 2 not opened", "4 2 {fourth}"]
}

test "the record counts those who took part, and not the seats" {
  tab = classroom.open("9,5\n8,4\n8,4\n1,1")
  click_all(tab, ["V A fair test", "Toss the coins", "Open the envelope", "All go up"])
  click_all(tab, ["Toss the coins", "Open the envelope"])
  expect classroom.record(tab) == ["1 2 a dead heat", "2 3 a dead heat"]
}

test "the luck slider starts a new record" {
  tab = open_tab("/")
  click_all(tab, ["V A fair test", "Toss the coins", "IV The trick"])
  tab.type("How much is luck?", "20")
  click_all(tab, ["Run a fair test", "Toss the coins"])
  expect tab.is_visible("This is toss 1.")
}

test "a long record scrolls from its latest toss, and leaves the buttons on the screen" {
  set_time_limit(120s)
  tab = classroom.open("9,5\n8,4")
  tab.set_reduced_motion(true)
  tab.resize(1280, 720)
  click_all(tab, ["V A fair test", "Toss the coins", "Open the envelope"])
  for _ in 1..20 { click_all(tab, ["Toss again", "Open the envelope"]) }
  for is_finale in [false, true] {
    if is_finale { tab.click("Run 200 trials") }
    (top, button) = (tab.bounding_box(css(".masthead")), tab.bounding_box(css("#next")))
    expect button.y + button.height - top.y < 700.0
    expect shows_toss(tab, 20) and not tab.overflows_horizontally(css(".record"))
  }

  tab.scroll_by(css(".record"), 0.0, -1000.0)
  expect shows_toss(tab, 1)
}

fn shows_toss(tab: BrowserTab, number: Int) -> Bool {
  row = tab.bounding_box(css(".record tr", text: "{number} 2 a dead heat"))
  row.overlaps(tab.bounding_box(css(".record")))
}

test "the fullest finale, with a long record and three buttons, fits a projector" {
  set_time_limit(120s)
  tab = open_tab("/")
  tab.set_reduced_motion(true)
  tab.resize(1280, 720)
  click_all(tab, ["V A fair test", "Toss the coins", "Open the envelope"])
  for _ in 1..6 { click_all(tab, ["Toss again", "Open the envelope"]) }
  tab.click("Run 200 trials")
  if each(false, true) { click_all(tab, ["Toss again", "Back"]) }
  (top, buttons) = (tab.bounding_box(css(".masthead")), tab.bounding_box(css(".buttons")))
  expect tab.count(css(".buttons button")) == 3 and buttons.y + buttons.height - top.y < 700.0
}

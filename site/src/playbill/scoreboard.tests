import test_tabs { BrowserTab, css, open_tab }
import ../classroom { click_all, scoreboard }

with test_tabs

// Opens the envelope, and returns the gap that's announced.
fn open_envelope(tab: BrowserTab) -> Text {
  tab.click("Open the envelope")
  said = tab.texts(css(".story p strong"))[0].replace("The bottle is ", "").replace("It's ", "")
  said[..said.size - 1]
}

test "the scoreboard gains each fact as it's known, and keeps the bottles that are called off" {
  set_time_limit(120s)
  tab = open_tab("/")
  click_all(tab, ["V A fair test", "Toss the coins", "VI The mystery bottle"])
  expect scoreboard(tab).is_empty()
  tab.click("Toss the coins")
  expect scoreboard(tab) == ["1 12 on trial"]
  gap = open_envelope(tab)
  expect scoreboard(tab) == ["1 12 {gap} on trial"]
  tab.click("Run 200 splits")
  count = tab.count(css(".coin.marked"))
  expect scoreboard(tab) == ["1 12 {gap} {count} on trial"]
  tab.click("Can't tell")
  label = if tab.is_visible("The label says: Real!") { "Real" } else { "Water" }
  first = "1 12 {gap} {count} Can't tell {label}"
  expect scoreboard(tab) == [first]

  click_all(tab, ["Next bottle", "Toss the coins"])
  second = "2 12 {open_envelope(tab)} called off"
  tab.type("Seats on stage", "20")
  expect scoreboard(tab) == [first, second]
  click_all(tab, ["Toss the coins", "II The cure", "VI The mystery bottle", "Toss the coins"])
  expect scoreboard(tab) == [first, second, "3 20 called off", "4 20 on trial"]

  click_all(tab, ["V A fair test", "Toss the coins"])
  expect tab.is_visible("This is toss 2.") and scoreboard(tab).is_empty()
  click_all(tab, ["New crowd", "A town of 50", "VI The mystery bottle", "Toss the coins"])
  expect scoreboard(tab) == ["1 12 on trial"]
}

test "a bottle whose toss is taken back stays on trial, and has the same toss again" {
  tab = open_tab("/")
  click_all(tab, ["VI The mystery bottle", "Toss the coins"])
  tossed = tab.screen()
  drinkers = tab.texts(css(".on-stage:has(.prop) .name"))
  tab.click("Back")
  expect tab.is_visible("Medicine, or water?") and scoreboard(tab) == ["1 12 on trial"]
  tab.press("enter")
  expect tab.screen() == tossed and tab.texts(css(".on-stage:has(.prop) .name")) == drinkers

  click_all(tab, ["Back", "Back", "VI The mystery bottle", "Toss the coins"])
  expect scoreboard(tab) == ["1 12 called off", "2 12 on trial"]
}

test "Back stops at a bottle's envelope and at its call, but not at its splits or the next bottle" {
  tab = open_tab("/")
  click_all(tab, ["VI The mystery bottle", "Toss the coins"])
  gap = open_envelope(tab)
  expect tab.is_disabled("Back")
  tab.click("Run 200 splits")
  count = tab.count(css(".coin.marked"))
  tab.click("Back")
  expect tab.is_visible("The envelope is open") and tab.is_disabled("Back")
  expect scoreboard(tab) == ["1 12 {gap} {count} on trial"]
  tab.press("enter")
  expect tab.count(css(".coin.marked")) == count
  tab.press("enter")
  expect tab.is_visible("You couldn't tell.") and tab.is_disabled("Back")

  (label, first) = (tab.texts(css(".story h2, .findings dd")), scoreboard(tab)[0])
  click_all(tab, ["Next bottle", "Toss the coins", "Back", "Back"])
  expect tab.texts(css(".story h2, .findings dd")) == label and tab.is_disabled("Back")
  expect scoreboard(tab) == [first, "2 12 on trial"]
}

test "Back restores the stage of a bottle that was called off, but not the bottle" {
  tab = open_tab("/")
  tab.click("VI The mystery bottle")
  stage = classroom.on_stage(tab)
  tab.click("Toss the coins")
  gap = open_envelope(tab)
  tab.click("Run 200 splits")
  if each(true, false) { tab.type("Seats on stage", "20") } else { tab.click("II The cure") }
  tab.click("Back")
  expect classroom.on_stage(tab) == stage and tab.is_visible("Medicine, or water?")
  expect tab.is_disabled("Back")
  tab.press("enter")
  expect scoreboard(tab)[0].starts_with("1 12 {gap} ")
    and scoreboard(tab)[0].ends_with(" called off")
  expect scoreboard(tab)[1..] == ["2 12 on trial"]
}

test "Back restores the raffle after another rule for ties has called off a bottle" {
  tab = open_tab("/")
  tab.click("VI The mystery bottle")
  var seats = 12
  while not tab.is_visible("All go up") {
    seats += 1
    tab.type("Seats on stage", "{seats}")
  }

  stage = classroom.on_stage(tab)
  click_all(tab, ["Toss the coins", "All go up"])
  expect scoreboard(tab) == ["1 {seats} called off"]
  tab.click("Back")
  expect tab.texts(css(".tie [aria-pressed=true]")) == ["Raffle"]
  expect classroom.on_stage(tab) == stage and tab.is_visible("Toss the coins")
  expect scoreboard(tab) == ["1 {seats} called off"]
}

test "a long scoreboard follows the latest bottle, and leaves the buttons on the screen" {
  set_time_limit(120s)
  (width, height) = each((1280, 720), (360, 640))
  tab = open_tab("/")
  tab.set_reduced_motion(true)
  tab.resize(width, height)
  tab.click("VI The mystery bottle")
  for _ in 0..9 {
    click_all(tab, ["Toss the coins", "I The hook", "VI The mystery bottle"])
  }

  for _ in 0..5 {
    tab.click(css("#next"))
    (top, buttons) = (tab.bounding_box(css(".masthead")), tab.bounding_box(css(".buttons")))
    expect top.y >= 0.0 and buttons.y + buttons.height <= F64(height)
    expect not tab.overflows_horizontally(css("html"))
    expect not tab.overflows_horizontally(css(".scoreboard"))
    latest = tab.bounding_box(css(".scoreboard tr[aria-rowindex='11']"))
    expect latest.overlaps(tab.bounding_box(css(".scoreboard")))
  }
}

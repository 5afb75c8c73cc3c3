import test_tabs { BrowserTab, css, open_tab }
import ../classroom { click_all, scoreboard }

with test_tabs

// Opens the envelope, and returns the gap that's announced.
fn open_envelope(tab: BrowserTab) -> Text {
  tab.click("Open the envelope")
  said = tab.texts(css(".story p strong"))[0].replace("The bottle is ", "").replace("It's ", "")
  said[..said.size - 1]
}

test "the scoreboard gains each fact as it's known, and keeps the bottles that are called off" {
  set_time_limit(120s)
  tab = open_tab("/")
  click_all(tab, ["V A fair test", "Toss the coins", "VI The mystery bottle"])
  expect scoreboard(tab).is_empty()
  tab.click("Toss the coins")
  expect scoreboard(tab) == ["1 12 on trial"]
  gap = open_envelope(tab)
  expect scoreboard(tab) == ["1 12 {gap} on trial"]
  tab.click("Run 200 splits")
  count = tab.count(css(".coin.marked"))
  expect scoreboard(tab) == ["1 12 {gap} {count} on trial"]
  tab.click("Can't tell")
  label = if tab.is_visible("The label says: Real!") { "Real" } else { "Water" }
  first = "1 12 {gap} {count} Can't tell {label}"
  expect scoreboard(tab) == [first]

  click_all(tab, ["Next bottle", "Toss the coins"])
  second = "2 12 {open_envelope(tab)} called off"
  tab.type("Seats on stage", "20")
  expect scoreboard(tab) == [first, second]
  click_all(tab, ["Toss the coins", "II The cure", "VI The mystery bottle", "Toss the coins"])
  expect scoreboard(tab) == [first, second, "3 20 called off", "4 20 on trial"]

  click_all(tab, ["V A fair test", "Toss the coins"])
  expect tab.is_visible("This is toss 2.") and scoreboard(tab).is_empty()
  click_all(tab, ["New crowd", "A town of 50", "VI The mystery bottle", "Toss the coins"])
  expect scoreboard(tab) == ["1 12 on trial"]
}

test "a long scoreboard follows the latest bottle, and leaves the buttons on the screen" {
  set_time_limit(120s)
  (width, height) = each((1280, 720), (360, 640))
  tab = open_tab("/")
  tab.set_reduced_motion(true)
  tab.resize(width, height)
  tab.click("VI The mystery bottle")
  for _ in 0..9 {
    click_all(tab, ["Toss the coins", "I The hook", "VI The mystery bottle"])
  }

  for _ in 0..5 {
    tab.click(css("#next"))
    (top, buttons) = (tab.bounding_box(css(".masthead")), tab.bounding_box(css(".buttons")))
    expect top.y >= 0.0 and buttons.y + buttons.height <= F64(height)
    expect not tab.overflows_horizontally(css("html"))
    expect not tab.overflows_horizontally(css(".scoreboard"))
    latest = tab.bounding_box(css(".scoreboard tr[aria-rowindex='11']"))
    expect latest.overlaps(tab.bounding_box(css(".scoreboard")))
  }
}

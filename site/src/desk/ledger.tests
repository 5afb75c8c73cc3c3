import test_tabs { BrowserTab, css }
import ../classroom

with test_tabs

fn column(tab: BrowserTab, nth: Int) -> Text {
  tab.texts(css("tbody td:nth-child({nth})")).join(", ")
}

test "the ledger keeps the second round sealed" {
  tab = classroom.open("Al,3,4\nBo,9,2.5\nCy,5,5")
  tab.type("Seats on stage", "1")
  tab.click("Ledger")
  expect column(tab, 1) == "Bo, Cy, Al"
  expect column(tab, 2) == "On stage, In the crowd, In the crowd"
  expect column(tab, 4) == "9, 5, 3"
  expect column(tab, 5) == "sealed, sealed, sealed" and column(tab, 6) == column(tab, 5)
}

test "the ledger follows time backward" {
  tab = classroom.open("Al,3,4\nBo,9,2.5\nCy,5,5")
  tab.click("III Backward")
  tab.click("Reverse time")
  tab.click("Ledger")
  expect tab.texts(css("thead th"))[3] == "Round 2"
  expect column(tab, 1) == "Cy, Al, Bo"
  expect column(tab, 2) == "Given the cure, Given the cure, In the crowd"
  expect column(tab, 4) == "5, 4, 2.5" and column(tab, 5) == "5, 3, 9"
  expect column(tab, 6) == "no change, 1 better, 6.5 worse"
}

test "everyone has a ticket of their own, and it's the one that the raffle shows" {
  tab = classroom.open()
  tab.type("Seats on stage", "3")
  raffled = tab.texts(css(".tie li b"))
  tab.click("Ledger")
  tickets = tab.texts(css("tbody td:nth-child(3)"))
  expect tickets.sorted() == ["1", "2", "3", "4", "5", "6", "7", "8"]
  expect tickets[2..5].map(it => "#{it}") == raffled
  expect tab.texts(css("tbody td:nth-child(2)"))[2..6]
    == ["On stage", "Tied, stayed down", "Tied, stayed down", "In the crowd"]
}

test "in the fourth act, the ledger marks the best cases too" {
  tab = classroom.open("Al,3,4\nBo,9,2.5\nCy,5,5")
  tab.type("Seats on stage", "1")
  tab.click("IV The trick")
  tab.click("Ledger")
  expect column(tab, 2) == "Given the cure, In the crowd, Among the best"
}

// The ledger's headings and rows. The scoreboard is a table too.
fn look_up(tab: BrowserTab) -> (List<Text>, List<List<Text>>) {
  tab.click("Ledger")
  (headings, cells) = (tab.texts(css(".ledger th")), tab.texts(css(".ledger td")))
  tab.click("Close")
  (headings, cells.chunks(headings.size).map(it => List<Text>.filled_by(it.size, i => it[i])))
}

test "in act VI the ledger has Trial day, and the counts without the bottle once the label is read" {
  set_time_limit(120s)
  tab = classroom.still_town(12)
  usual: List<Text> = ["Name", "Where", "Ticket", "Monday", "Trial day", "Change"]
  (sealed_headings, sealed) = look_up(tab)
  expect sealed_headings == usual and sealed.all(row => row[4] == "sealed")

  classroom.find_bottle(tab, "5 ahead")
  (opened_headings, opened) = look_up(tab)
  expect opened_headings == usual and opened.count(row => row[1] == "Drank the bottle") == 6
  for row in opened {
    fall = (row[3].to_int() else 0) - (row[4].to_int() else 0)
    expect fall == (if row[1] == "Drank the bottle" { 5 } else { 0 })
  }

  tab.click("Water")
  (read_headings, read) = look_up(tab)
  expect read_headings == usual + ["Without the bottle"]
  expect read == opened.map(row => row + [row[3]])
  tab.click("Next bottle")
  expect look_up(tab) == (usual, sealed)
}

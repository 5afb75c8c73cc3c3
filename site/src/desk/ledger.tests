import test_tabs { css }
import ../classroom { click_all, ledger }

with test_tabs

test "the ledger keeps the second round sealed" {
  tab = classroom.open("Al,3,4\nBo,9,2.5\nCy,5,5")
  tab.type("Seats on stage", "1")
  book = ledger(tab)
  expect book.column("Name") == ["Bo", "Cy", "Al"]
  expect book.column("Where") == ["On stage", "In the crowd", "In the crowd"]
  expect book.column("Round 1") == ["9", "5", "3"]
  expect book.column("Round 2") == ["sealed", "sealed", "sealed"]
  expect book.column("Change") == ["sealed", "sealed", "sealed"]
}

test "the ledger follows time backward" {
  tab = classroom.open("Al,3,4\nBo,9,2.5\nCy,5,5")
  click_all(tab, ["III Backward", "Reverse time"])
  book = ledger(tab)
  expect book.headings[3..5] == ["Round 2", "Round 1"]
  expect book.column("Name") == ["Cy", "Al", "Bo"]
  expect book.column("Where") == ["Given the cure", "Given the cure", "In the crowd"]
  expect book.column("Round 2") == ["5", "4", "2.5"] and book.column("Round 1") == ["5", "3", "9"]
  expect book.column("Change") == ["no change", "1 better", "6.5 worse"]
}

test "everyone has a ticket of their own, and it's the one that the raffle shows" {
  tab = classroom.open()
  tab.type("Seats on stage", "3")
  raffled = tab.texts(css(".tie li b"))
  book = ledger(tab)
  tickets = book.column("Ticket")
  expect tickets.sorted() == ["1", "2", "3", "4", "5", "6", "7", "8"]
  expect tickets[2..5].map(it => "#{it}") == raffled
  expect book.column("Where")[2..6]
    == ["On stage", "Tied, stayed down", "Tied, stayed down", "In the crowd"]
}

test "in the fourth act, the ledger marks the best cases too" {
  tab = classroom.open("Al,3,4\nBo,9,2.5\nCy,5,5")
  tab.type("Seats on stage", "1")
  tab.click("IV The trick")
  expect ledger(tab).column("Where") == ["Given the cure", "In the crowd", "Among the best"]
}

test "in act VI the ledger has Trial day, and the counts without the bottle once the label is read" {
  set_time_limit(120s)
  tab = classroom.still_town(12)
  usual: List<Text> = ["Name", "Where", "Ticket", "Monday", "Trial day", "Change"]
  sealed = ledger(tab)
  expect sealed.headings == usual and sealed.column("Trial day").all(it => it == "sealed")

  classroom.find_bottle(tab, "5 ahead")
  opened = ledger(tab)
  expect opened.headings == usual
  expect opened.column("Where").count(it => it == "Drank the bottle") == 6
  for row in opened.rows {
    fall = (row[3].to_int() else 0) - (row[4].to_int() else 0)
    expect fall == (if row[1] == "Drank the bottle" { 5 } else { 0 })
  }

  tab.click("Water")
  read = ledger(tab)
  expect read.headings == usual + ["Without the bottle"]
  expect read.rows == opened.rows.map(row => row + [row[3]])
  tab.click("Next bottle")
  expect ledger(tab) == sealed
}

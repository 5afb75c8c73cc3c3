import test_tabs { BrowserTab, css }
import ../classroom

with test_tabs

fn column(tab: BrowserTab, nth: Int) -> Text {
  tab.texts(css("tbody td:nth-child({nth})")).join(", ")
}

test "the ledger keeps the second round sealed" {
  tab = classroom.open("Al,3,4\nBo,9,2.5\nCy,5,5")
  tab.type("Seats on stage", "1")
  tab.click("Ledger")
  expect column(tab, 1) == "Bo, Cy, Al"
  expect column(tab, 2) == "On stage, In the crowd, In the crowd"
  expect column(tab, 4) == "9, 5, 3"
  expect column(tab, 5) == "sealed, sealed, sealed" and column(tab, 6) == column(tab, 5)
}

test "the ledger follows time backward" {
  tab = classroom.open("Al,3,4\nBo,9,2.5\nCy,5,5")
  tab.click("III Backward")
  tab.click("Reverse time")
  tab.click("Ledger")
  expect tab.texts(css("thead th"))[3] == "Round 2"
  expect column(tab, 1) == "Cy, Al, Bo"
  expect column(tab, 2) == "Given the cure, Given the cure, In the crowd"
  expect column(tab, 4) == "5, 4, 2.5" and column(tab, 5) == "5, 3, 9"
  expect column(tab, 6) == "no change, 1 better, 6.5 worse"
}

test "everyone has a ticket of their own, and it's the one that the raffle shows" {
  tab = classroom.open()
  tab.type("Seats on stage", "3")
  raffled = tab.texts(css(".tie li b"))
  tab.click("Ledger")
  tickets = tab.texts(css("tbody td:nth-child(3)"))
  expect tickets.sorted() == ["1", "2", "3", "4", "5", "6", "7", "8"]
  expect tickets[2..5].map(it => "#{it}") == raffled
  expect tab.texts(css("tbody td:nth-child(2)"))[2..6]
    == ["On stage", "Tied, stayed down", "Tied, stayed down", "In the crowd"]
}

test "in the fourth act, the ledger marks the best cases too" {
  tab = classroom.open("Al,3,4\nBo,9,2.5\nCy,5,5")
  tab.type("Seats on stage", "1")
  tab.click("IV The trick")
  tab.click("Ledger")
  expect column(tab, 2) == "Given the cure, In the crowd, Among the best"
}

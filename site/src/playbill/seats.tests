import test_tabs { css }
import ../classroom

with test_tabs

test "a tie is announced, and the lowest tickets go up" {
  tab = classroom.open()
  tab.type("Seats on stage", "2")
  expect tab.is_visible("Nobody is tied for the last seat.")
  tab.type("Seats on stage", "4")
  expect tab.is_visible("A tie! 3 people on 15, and 2 seats left.")
  expect tab.count(css(".figure.role-tied")) == 1 and tab.count(css(".figure.role-patient")) == 4

  // Each reads like "#3 Cy goes up".
  tied = tab.texts(css(".tie li"))
  tickets = tied.filter_map(it => it.cut(' ').0[1..].to_int())
  expect tickets[0] < tickets[1] < tickets[2]
  for place, line in tied {
    expect line.ends_with("goes up") == (place < 2)
    expect classroom.on_stage(tab).any(name => line.contains(name)) == (place < 2)
  }
}

test "the class can keep a tie together" {
  tab = classroom.open()
  tab.type("Seats on stage", "3")
  tab.click("All go up")
  expect classroom.on_stage(tab) == ["Al", "Bo", "Cy", "Di", "Ed"]
  expect tab.is_visible("That makes 5 on stage.")
  expect tab.texts(css(".tie li")).sorted() == ["Cy goes up", "Di goes up", "Ed goes up"]
  tab.click("None go up")
  expect tab.texts(css(".tie li")).sorted() == ["Cy stays down", "Di stays down", "Ed stays down"]
  expect classroom.on_stage(tab) == ["Al", "Bo"]
  expect tab.is_visible("A tie! 3 people on 15, and 1 seat left.")
}

test "a large tie at the low end names everyone in it, under each rule" {
  tab = classroom.open("3,1\n".repeat(40) + "2,1\n9,1", worst: "Score low")
  tab.type("Seats on stage", "6")
  expect tab.is_visible("A tie! 40 people on 3, and 5 seats left.")
  for (rule, going_up) in [("All go up", 40), ("None go up", 0), ("Raffle", 5)] {
    tab.click(rule)
    listed = tab.texts(css(".tie li"))
    expect listed.size == 40 and listed.count(it => it.ends_with("goes up")) == going_up
    for row in 1..=40 { expect listed.any(it => it.contains("Row {row} ")) }
  }
}

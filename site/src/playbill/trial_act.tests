import test_tabs { BrowserTab, css }
import ../classroom

with test_tabs

fn names(tab: BrowserTab, role: Str) -> List<Text> {
  tab.texts(css(".on-stage:has(.role-{role}) .name"))
}

fn tossed(scores: Str, seats: Str) -> BrowserTab {
  tab = classroom.open(scores)
  tab.type("Seats on stage", seats)
  tab.click("V A fair test")
  tab.click("Toss the coins")
  tab
}

test "the coins part each pair, and only one group gets the cure" {
  tab = tossed(classroom.scores, "5")
  (treated, untreated) = (names(tab, "patient"), names(tab, "untreated"))
  expect (treated + untreated).sorted() == ["Al", "Bo", "Cy", "Di", "Ed"]
  expect treated.size is 2 | 3
  expect treated.has("Al") != treated.has("Bo")
  expect tab.texts(css(".on-stage:has(.prop) .name")) == treated
  expect tab.texts(css(".sign")) == ["Given the Lucky Sock", "Given nothing"]
}

test "each toss stays sealed until it's opened, and then shows its own groups' figures" {
  tab = tossed(classroom.scores, "2")
  al: List<Text> = ["average 21 → 12", "9 better"]
  bo: List<Text> = ["average 18 → 19", "1 worse"]
  var seen = Set<Bool>()
  for _ in 0..8 {
    expect tab.texts(css(".result small")).sorted() == ["average 18 → ?", "average 21 → ?"]
    expect tab.count(css(".thread, .round-later, .result strong")) == 0
    is_al_treated = names(tab, "patient") == ["Al"]
    seen.add(is_al_treated)

    tab.click("Open the envelope")
    shown = classroom.results(tab)
    expect shown[0] == "1 given the Lucky Sock"
    expect shown[1..3] == (if is_al_treated { al } else { bo })
    expect shown[4..6] == (if is_al_treated { bo } else { al })
    expect tab.is_visible("The cure is 10 {if is_al_treated { "ahead" } else { "behind" }}.")
    tab.click("Toss again")
  }

  expect seen.size == 2
}

test "changing the stage after the result calls the trial off" {
  tab = tossed(classroom.scores, "4")
  tab.click("Open the envelope")
  tab.type("Seats on stage", "6")
  expect tab.is_visible("Toss the coins") and tab.is_visible("June: no peeking")
  tab.type("Seats on stage", "1")
  expect tab.is_visible("We need more patients!")
}

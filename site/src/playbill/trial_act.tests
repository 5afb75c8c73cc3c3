import test_tabs { BrowserTab, css, open_tab }
import ../classroom

with test_tabs

fn names(tab: BrowserTab, role: Str) -> List<Text> {
  tab.texts(css(".on-stage:has(.role-{role}) .name"))
}

fn tossed(scores: Str, seats: Str) -> BrowserTab {
  tab = classroom.open(scores)
  tab.type("Seats on stage", seats)
  tab.click("V A fair test")
  tab.click("Toss the coins")
  tab
}

test "the coins part each pair, and only one group gets the cure" {
  tab = tossed(classroom.scores, "5")
  (treated, untreated) = (names(tab, "patient"), names(tab, "untreated"))
  expect (treated + untreated).sorted() == ["Al", "Bo", "Cy", "Di", "Ed"]
  expect treated.size is 2 | 3
  expect treated.has("Al") != treated.has("Bo")
  expect tab.texts(css(".on-stage:has(.prop) .name")) == treated
  expect tab.texts(css(".sign")) == ["Given the Lucky Sock", "Given nothing"]
}

test "each toss stays sealed until it's opened, and then shows its own groups' figures" {
  tab = tossed(classroom.scores, "2")
  al: List<Text> = ["average 21 → 12", "9 better"]
  bo: List<Text> = ["average 18 → 19", "1 worse"]
  var seen = Set<Bool>()
  for _ in 0..8 {
    expect tab.texts(css(".result small")).sorted() == ["average 18 → ?", "average 21 → ?"]
    expect tab.count(css(".thread, .round-later, .result strong")) == 0
    is_al_treated = names(tab, "patient") == ["Al"]
    seen.add(is_al_treated)

    tab.click("Open the envelope")
    shown = classroom.results(tab)
    expect shown[0] == "1 given the Lucky Sock"
    expect shown[1..3] == (if is_al_treated { al } else { bo })
    expect shown[4..6] == (if is_al_treated { bo } else { al })
    expect tab.is_visible("The cure is 10 {if is_al_treated { "ahead" } else { "behind" }}.")
    tab.click("Toss again")
  }

  expect seen.size == 2
}

test "changing the stage after the result calls the trial off" {
  tab = tossed(classroom.scores, "4")
  tab.click("Open the envelope")
  tab.type("Seats on stage", "6")
  expect tab.is_visible("Toss the coins") and tab.is_visible("June: no peeking")
  tab.type("Seats on stage", "1")
  expect tab.is_visible("We need more patients!")
}

test "200 trials fall on both sides of no effect, as the tally says" {
  tab = tossed(classroom.scores, "2")
  tab.click("Open the envelope")
  is_ahead = tab.is_visible("The cure is 10 ahead.")
  tab.click("Run 200 trials")
  tally = tab.texts(css(".tally dd")).filter_map(it => it.to_int())
  expect tally
    == [tab.count(css(".coin[data-tip='-10']")), 0, tab.count(css(".coin[data-tip='10']"))]
  expect tally.sum() == 200 and 70 < tally[0] < 130
  expect tab.attribute(css(".coin.own"), "data-tip") == (if is_ahead { "10" } else { "-10" })
  expect tab.is_visible("The doctor claimed 4") and not tab.is_visible("Try a bigger trial")
}

test "a bigger trial tests the same cure on a city" {
  tab = open_tab("/")
  tab.click("New crowd")
  tab.click("A village of 25")
  for label in ["II The cure", "Duck", "V A fair test", "Toss the coins", "Open the envelope"] {
    tab.click(label)
  }

  tab.click("Run 200 trials")
  tab.click("Try a bigger trial")
  expect tab.count(css(".person")) == 200 and tab.is_visible("On trial: the Stern Duck")
  expect tab.value("Seats on stage") == "50"
}

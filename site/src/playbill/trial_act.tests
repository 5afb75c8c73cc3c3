import test_tabs { BrowserTab, css, open_tab }
import ../classroom { click_all }

with test_tabs

fn names(tab: BrowserTab, role: Str) -> List<Text> {
  tab.texts(css(".on-stage:has(.role-{role}) .name"))
}

fn tossed(scores: Str, seats: Str) -> BrowserTab {
  tab = classroom.open(scores)
  tab.type("Seats on stage", seats)
  tab.click("V A fair test")
  tab.click("Toss the coins")
  tab
}

test "the coins part each pair, and only one group gets the cure" {
  tab = tossed(classroom.scores, "5")
  (treated, untreated) = (names(tab, "patient"), names(tab, "untreated"))
  expect (treated + untreated).sorted() == ["Al", "Bo", "Cy", "Di", "Ed"]
  expect treated.size is 2 | 3
  expect treated.has("Al") != treated.has("Bo")
  expect tab.texts(css(".on-stage:has(.prop) .name")) == treated
  expect tab.texts(css(".sign")) == ["Given the Lucky Sock", "Given nothing"]
}

test "each toss stays sealed until it's opened, and then shows its own groups' figures" {
  tab = tossed(classroom.scores, "2")
  al: List<Text> = ["average 21 → 12", "9 better"]
  bo: List<Text> = ["average 18 → 19", "1 worse"]
  var seen = Set<Bool>()
  for _ in 0..8 {
    expect tab.texts(css(".result small")).sorted() == ["average 18 → ?", "average 21 → ?"]
    expect tab.count(css(".thread, .round-later, .result strong")) == 0
    is_al_treated = names(tab, "patient") == ["Al"]
    seen.add(is_al_treated)

    tab.click("Open the envelope")
    shown = classroom.results(tab)
    expect shown[0] == "1 given the Lucky Sock"
    expect shown[1..3] == (if is_al_treated { al } else { bo })
    expect shown[4..6] == (if is_al_treated { bo } else { al })
    expect tab.is_visible("The cure is 10 {if is_al_treated { "ahead" } else { "behind" }}.")
    tab.click("Toss again")
  }

  expect seen.size == 2
}

test "changing the stage after the result calls the trial off" {
  tab = tossed(classroom.scores, "4")
  tab.click("Open the envelope")
  tab.type("Seats on stage", "6")
  expect tab.is_visible("Toss the coins") and tab.is_visible("June: no peeking")
  tab.type("Seats on stage", "1")
  expect tab.is_visible("We need more patients!")
}

test "200 trials fall on both sides of no effect, as the tally says" {
  tab = tossed(classroom.scores, "2")
  tab.click("Open the envelope")
  is_ahead = tab.is_visible("The cure is 10 ahead.")
  tab.click("Run 200 trials")
  tally = tab.texts(css(".tally dd")).filter_map(it => it.to_int())
  expect tally
    == [tab.count(css(".coin[data-tip='-10']")), 0, tab.count(css(".coin[data-tip='10']"))]
  expect tally == [tab.count(css(".coin.behind")), 0, tab.count(css(".coin.ahead"))]
  expect tally.sum() == 200 and 70 < tally[0] < 130
  expect tab.attribute(css(".coin.own"), "data-tip") == (if is_ahead { "10" } else { "-10" })
  expect tab.is_visible("The doctor claimed 4") and not tab.is_visible("Try a bigger trial")
}

test "a bigger trial tests the same cure on a city" {
  tab = open_tab("/")
  tab.click("New crowd")
  tab.click("A village of 25")
  click_all(tab, ["II The cure", "Duck", "V A fair test", "Toss the coins", "Open the envelope"])

  tab.click("Run 200 trials")
  tab.click("Try a bigger trial")
  expect tab.count(css(".person")) == 200 and tab.is_visible("On trial: the Stern Duck")
  expect tab.value("Seats on stage") == "50"
}

test "uneven groups each get their own size and averages, in the playbill, picture and ledger" {
  // Al and Bo are alike, so a group's size and averages depend only on whether it has Cy.
  with_cy = ("2", "15", "10.5")
  without_cy = ("1", "20", "12")
  tab = tossed("Al,20,12\nBo,20,12\nCy,10,9\nDi,1,1", "3")
  var seen = Set<Bool>()
  for _ in 0..8 {
    (treated, untreated) = (names(tab, "patient"), names(tab, "untreated"))
    seen.add(treated.has("Cy"))
    (size, before, after) = if treated.has("Cy") { with_cy } else { without_cy }
    (other_size, other_before, other_after) = if treated.has("Cy") { without_cy } else { with_cy }
    labels: List<Text> = ["{size} given the Lucky Sock", "{other_size} given nothing"]
    expect tab.texts(css(".result span")) == labels
    expect tab.texts(css(".result small")) == ["average {before} → ?", "average {other_before} → ?"]

    tab.click("Open the envelope")
    expect (names(tab, "patient"), names(tab, "untreated")) == (treated, untreated)
    expect tab.texts(css(".result span")) == labels
    expect tab.texts(css(".average.role-patient text")) == ["avg {before}", "avg {after}"]
    expect tab.texts(css(".average.role-untreated text"))
      == ["avg {other_before}", "avg {other_after}"]

    rows = classroom.ledger(tab).rows
    for name in ["Al", "Bo", "Cy"] {
      place = if treated.has(name) { "Given the cure" } else { "Given nothing" }
      expect rows.count(row => row[0] == name and row[1] == place) == 1
    }

    tab.click("Toss again")
  }

  expect seen.size == 2
}

test "nobody has the cure before the toss, and only an odd stage has an odd one out" {
  seats = each("4", "5")
  tab = classroom.open()
  tab.type("Seats on stage", seats)
  tab.click("V A fair test")
  expect tab.count(css(".theater .prop")) == 0
  expect tab.has_text(css(".story"), "The odd one out") == (seats == "5")
}

test "doing nothing is said to work too only if both groups improved" {
  (scores, heading) =
    each(("9,5\n8,7", "Doing nothing works too!"), ("9,5\n8,8", "The envelope is open"))
  tab = tossed(scores, "2")
  tab.click("Open the envelope")
  expect tab.texts(css(".story h2")) == [heading]
}

test "equal gains are a dead heat, and count for neither side" {
  tab = tossed("9,5\n8,4", "2")
  tab.click("Open the envelope")
  expect tab.is_visible("It's a dead heat.") and not tab.has_text(css(".story"), "rounded")
  tab.click("Run 200 trials")
  expect tab.texts(css(".tally dd")) == ["0", "200", "0"]
  expect tab.count(css(".coin.ahead, .coin.behind")) == 0
}

test "the same scores get fresh coins each time that they're loaded" {
  tab = classroom.open()
  var seen = Set<List<Text>>()
  for _ in 0..8 {
    click_all(tab, ["Load scores", "Start the show", "V A fair test", "Toss the coins"])

    seen.add(names(tab, "patient"))
  }

  expect seen.size == 2
}

test "tossing again gives 200 new trials, and not the last pile with one coin changed" {
  tab = tossed(classroom.scores, "2")
  var worse = List<Int>()
  for _ in 0..4 {
    click_all(tab, ["Open the envelope", "Run 200 trials"])
    worse.push(tab.count(css(".coin.behind")))
    tab.click("Toss again")
  }

  // Two fresh tallies differ with a standard deviation of 10.
  expect [1, 2, 3].any(i => (worse[i] - worse[i - 1]).abs() > 1)
}

test "rounding makes no winner when everyone gains the same" {
  // The averages are shown as 9 → 9 and 3.001 → 3, but each falls by 0.0005.
  tab = tossed("9,8.9995\n3.0005,3", "2")
  tab.click("Open the envelope")
  expect tab.texts(css(".story p strong")) == ["It's a dead heat."]
  expect tab.has_text(css(".story"), "The figures above are rounded.")
  tab.click("Run 200 trials")
  expect tab.texts(css(".tally dd")) == ["0", "200", "0"]
}

test "a crowd that's all on one score has that score for its average" {
  tab = tossed("0.04,0.01\n0.04,0.02", "2")
  expect tab.texts(css(".result small")) == ["average 0.04 → ?", "average 0.04 → ?"]
}

test "a bigger trial has more patients than a full town, and no more luck than it had" {
  tab = open_tab("/")
  tab.click("IV The trick")
  tab.type("How much is luck?", "10")
  tab.type("Seats on stage", "50")
  for _ in 0..4 { tab.click(css("#next")) }
  click_all(tab, ["Try a bigger trial", "IV The trick"])
  expect [tab.value("Seats on stage"), tab.value("How much is luck?")] == ["200", "10"]
}

test "wherever the sliders are, a bigger trial keeps the luck and at least the stage's share" {
  set_time_limit(120s)
  (luck, seats) = (each("0", "100"), each(2, 13, 30))
  tab = open_tab("/")
  tab.click("IV The trick")
  tab.type("How much is luck?", luck)
  tab.type("Seats on stage", "{seats}")
  if tab.is_visible("All go up") { tab.click("All go up") }
  patients = tab.count(css(".on-stage"))
  for _ in 0..4 { tab.click(css("#next")) }
  tab.click("Try a bigger trial")
  expect tab.count(css(".on-stage")) >= 4 * patients and tab.is_focused("Toss the coins")
  tab.click("IV The trick")
  expect tab.value("How much is luck?") == luck
}

const reaction_times = "Al,0.26,0.24\nBo,0.26,0.24\nCy,0.22,27\nDi,0.21,0.23"

test "opening the envelope on a wild score leaves the first averages as they were" {
  tab = tossed(reaction_times, "2")
  expect tab.texts(css(".result small")) == ["average 0.26 → ?", "average 0.26 → ?"]
  tab.click("Open the envelope")
  expect tab.texts(css(".result small")) == ["average 0.26 → 0.24", "average 0.26 → 0.24"]
}

test "the finale counts and marks the splits that did as well as the class's own" {
  set_time_limit(120s)
  tab = tossed("Al,10,4\nBo,9,8\nCy,2,3\nDi,1,1", "2")
  var seen = Set<List<Text>>()
  while seen.size < 2 {
    treated = names(tab, "patient")
    seen.add(treated)
    click_all(tab, ["Open the envelope", "Run 200 trials"])
    count = if treated == ["Al"] { tab.texts(css(".tally dd"))[2] } else { "200" }
    expect tab.texts(css(".count strong")) == ["{count} of 200"]
    expect "{tab.count(css(".coin.marked"))}" == count
    expect tab.count(css(".coin.ahead:not(.marked), .coin.own:not(.marked)")) == 0
    tab.click("Toss again")
  }
}

// Two classes differ only in their second round, and get the same tickets and coins. While that
// round is sealed, nobody should be able to tell their pages apart.
import clock { FakeRandom }
import test_tabs { BrowserTab, css }
import ./classroom

with test_tabs

fn open_with_fixed_luck(scores: Str) -> BrowserTab {
  with Random = FakeRandom { seed: 7 } { classroom.open(scores) }
}

test "a sealed round doesn't decide how many places the first averages have" {
  last = each("0.18", "18")
  tab = classroom.open("0.21,0.21\n0.22,0.22\n0.24,0.24\n0.23,0.23\n0.19,0.19\n0.18,{last}")
  tab.type("Seats on stage", "6")
  tab.click("V A fair test")
  tab.click("Toss the coins")

  // One group has the higher score from all three pairs, or from two of them.
  averages = tab.texts(css(".result small")).sorted()
  expect averages == ["average 0.207 → ?", "average 0.217 → ?"]
    or averages == ["average 0.21 → ?", "average 0.213 → ?"]
}

// The words, and what only the picture shows: each person's place, coat, face and tooltip.
fn appearance(tab: BrowserTab) -> List<Text?> {
  var seen: List<Text?> = [tab.screen(), "{tab.count(css("main *"))} elements"]
  for nth in 1..=tab.count(css(".round-earlier > *")) {
    placed = ".round-earlier > :nth-child({nth})"
    seen.push(tab.attribute(css(placed), "style"))
    seen.push(tab.attribute(css(placed), "data-tip"))
    seen.push(tab.attribute(css("{placed} > :first-child"), "class"))
  }

  seen.push(tab.texts(css(".theater text")).join("|"))
  tab.click("Ledger")
  seen.push(tab.screen())
  tab.click("Close")
  tab.click("Load scores")
  seen.push(tab.screen())
  seen.push("{tab.count(css("textarea"))} fields")
  tab.click("Cancel")
  seen
}

test "in every sealed scene, the page is the same whatever is in the envelope" {
  set_time_limit(120s)
  tabs = [
    open_with_fixed_luck(
      "Al,0.24,0.24\nBo,0.22,0.22\nCy,0.22,0.22\nDi,0.22,0.22\nEd,0.19,0.19\nFlo,0.18,0.18"
    ),
    open_with_fixed_luck("Al,0.24,-3\nBo,0.22,18\nCy,0.22,-3\nDi,0.22,-3\nEd,0.19,-3\nFlo,0.18,-3"),
  ]
  expect appearance(tabs[0]) == appearance(tabs[1])

  route = [
    ("Hook the worst 2", true), ("All go up", true), ("On to the cure", true),
    ("Award the Lucky Sock", false), ("III Backward", false), ("Reverse time", false),
    ("I The hook", true), ("V A fair test", true), ("Toss the coins", true),
    ("Open the envelope", false), ("Run 200 trials", false), ("Toss again", true),
    ("None go up", true), ("VI The mystery bottle", true),
  ]
  for (label, is_sealed) in route {
    for tab in tabs { tab.click(label) }
    if is_sealed {
      expect appearance(tabs[0]) == appearance(tabs[1])
    } else {
      expect tabs[0].screen() != tabs[1].screen()
    }
  }
}

test "until its envelope is opened, a bottle of medicine looks just like one of water" {
  set_time_limit(120s)

  // In a still town with two seats, two bottles that have the same drinker differ only in their
  // contents, and in their lines on the scoreboard.
  tab = classroom.still_town(2)
  tab.click("Toss the coins")
  drinker = tab.texts(css(".on-stage:has(.prop) .name"))
  var by_contents = Map<Bool, List<Text>>()
  while by_contents.size < 2 {
    is_same_drinker = tab.texts(css(".on-stage:has(.prop) .name")) == drinker
    sealed = if is_same_drinker { all_but_the_scoreboard(tab) } else { [] }
    tab.click("Open the envelope")
    if is_same_drinker {
      by_contents[tab.is_visible("The bottle is 5 ahead.")] = sealed
    }

    classroom.click_all(tab, ["I The hook", "VI The mystery bottle", "Toss the coins"])
  }

  expect by_contents.get(true) == by_contents.get(false)
}

fn all_but_the_scoreboard(tab: BrowserTab) -> List<Text> {
  tab.click("Ledger")
  seen = tab.texts(css(".theater text, .story > :not(.scoreboard), .ledger tr"))
  tab.click("Close")
  seen + ["{tab.count(css(".theater *"))} elements"]
}

test "a column of results isn't taken for the names, in a file that's chosen under the cover" {
  tab = classroom.open("Al,1,2\nBo,3,4", worst: "Score low")
  tab.click("Load scores")
  file = """
    Id,Before,After,Result
    101,4,9,improved
    102,5,3,worse
    103,8,9,improved
    104,9,6,worse
    """
  tab.add_file("results.csv", "text/csv", file.bytes)
  tab.type(css("input[type=file]"), "results.csv")
  classroom.click_all(tab, ["Replace them", "Start the show"])
  tab.type("Seats on stage", "2")
  expect classroom.on_stage(tab) == ["Row 2", "Row 3"]
  expect classroom.ledger(tab).column("Name") == ["Row 2", "Row 3", "Row 4", "Row 5"]
}

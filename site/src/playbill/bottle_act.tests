import test_tabs { BrowserTab, css, open_tab }
import ../classroom { click_all, find_bottle }

with test_tabs

fn count(tab: BrowserTab) -> Int {
  tab.texts(css(".count strong"))[0].cut(' ').0.to_int() else panic("it begins with a number")
}

// How far each placard's count fell, for those on the stage in this role.
fn falls(tab: BrowserTab, role: Str) -> List<Int> {
  tab.texts(css(".on-stage:has(.role-{role}) .score")).filter_map(text => {
    (before, after) = text.cut_text("→")
    (try before.to_int()) - (try after?.to_int())
  })
}

fn findings(tab: BrowserTab) -> List<Text> { tab.texts(css(".findings dd")) }

test "the finale leads to a bottle, whose Trial day is sealed until the envelope is opened" {
  tab = open_tab("/")
  click_all(tab, ["V A fair test", "Toss the coins", "Open the envelope", "Run 200 trials"])
  stage = classroom.on_stage(tab).sorted()
  tab.click("Mystery bottle")
  expect tab.is_visible("Trial day: no peeking") and tab.count(css(".theater .prop")) == 0
  expect tab.has_text(css(".story"), "takes away 5 hiccups") and tab.is_focused("Toss the coins")

  tab.click("Toss the coins")
  expect classroom.on_stage(tab).sorted() == stage
  expect tab.texts(css(".sign")) == ["Given the mystery bottle", "Given nothing"]
  expect tab.count(css(".on-stage:has(.role-patient) .prop-bottle")) == 6
  expect tab.count(css(".theater .prop")) == 6
  expect tab.count(css(".thread, .round-later, .result strong")) == 0

  tab.click("Open the envelope")
  expect tab.texts(css(".round-title")) == ["Monday", "Trial day"]
  expect tab.count(css(".thread")) == 50 and not tab.is_visible("Toss again")
  expect tab.count(css("[data-tip*=Tuesday]")) == 0
}

test "loaded scores get no bottle, but the offer of a new crowd" {
  tab = classroom.open("Al,10,4\nBo,9,8\nCy,2,3\nDi,1,1")
  click_all(tab, ["V A fair test", "Toss the coins", "Open the envelope", "Run 200 trials"])
  tab.click("Mystery bottle")
  expect tab.has_text(css(".story"), "can't invent a day for real people")
  expect tab.texts(css(".story button")) == ["Invent a new crowd"]
  click_all(tab, ["II The cure", "Award the Lucky Sock"])
  expect classroom.results(tab)[..2] == ["The 2 on stage", "average 9.5 → 6"]

  click_all(tab, ["VI The mystery bottle", "Invent a new crowd"])
  expect tab.count(css(".person")) == 50 and tab.is_focused("Toss the coins")
  expect tab.is_visible("On trial: the mystery bottle")
}

test "a bottle needs two people on the stage" {
  tab = classroom.still_town(1)
  expect tab.is_visible("We need more patients!") and tab.count(css("#next")) == 0
}

test "water in a still town changes nothing, and chance could have done that" {
  tab = classroom.still_town(12)
  find_bottle(tab, "a dead heat")
  expect falls(tab, "patient") == [0; 6] and falls(tab, "untreated") == [0; 6]
  expect count(tab) == 200 and tab.count(css(".coin.marked")) == 200
  expect tab.is_visible("Chance could have done it") and findings(tab).is_empty()
  expect tab.is_visible("That doesn't prove that it's water.")
  tab.click("Water")
  expect tab.is_visible("The label says: Water!") and tab.is_visible("You called it!")
  expect findings(tab) == ["no change", "a dead heat", "0 hiccups"]
  expect tab.texts(css(".unveiling .what")) == ["Water"] and tab.count(css(".goldfish")) == 1
  expect tab.texts(css(".story .buttons button")) == ["Next bottle"]
}

test "medicine in a still town stands out, and leaves Tuesday alone" {
  tab = classroom.still_town(12)
  find_bottle(tab, "5 ahead")
  expect falls(tab, "patient") == [5; 6] and falls(tab, "untreated") == [0; 6]
  expect 1 <= count(tab) <= 10 and tab.is_visible("The gap stands out")
  expect tab.count(css(".coin.marked[data-tip='5']")) == count(tab)
  marked = tab.count(css(".coin.marked"))
  expect marked == count(tab) and tab.is_visible("The doctor claimed 5")
  tab.click("Water")
  expect tab.is_visible("The label says: Real!") and tab.is_visible("It fooled you!")
  expect findings(tab) == ["5 better", "5 ahead", "5 hiccups"]
  expect tab.texts(css(".unveiling .what, .finding text"))
    == ["Real", "Doctor's figure", "5 better", "Fair gap", "5 ahead", "Strength", "5 hiccups"]
  expect classroom.scoreboard(tab).last()?.ends_with(" 12 5 ahead {marked} Water Real") == true
  expect not tab.has_text(css(".story"), "missed")
  click_all(tab, ["II The cure", "Award the Lucky Sock"])
  expect falls(tab, "patient") == [0; 12]
}

test "a trial of two misses a real medicine, and more seats are suggested" {
  tab = classroom.still_town(2)
  find_bottle(tab, "5 ahead")
  expect 70 < count(tab) < 130 and tab.is_visible("Chance could have done it")
  tab.click("Can't tell")
  expect tab.has_text(css(".story"), "The trial missed a real medicine. Try more seats.")
}

test "more seats aren't suggested when the whole crowd is on the stage" {
  set_time_limit(120s)
  tab = open_tab("/")
  click_all(tab, ["New crowd", "A village of 25", "IV The trick"])
  tab.type("How much is luck?", "100")
  tab.type("Seats on stage", "25")
  tab.click("VI The mystery bottle")
  loop {
    click_all(tab, ["Toss the coins", "Open the envelope", "Run 200 splits", "Real"])
    if tab.has_text(css(".story"), "The trial missed a real medicine.") { break }
    tab.click("Next bottle")
  }

  expect not tab.has_text(css(".story"), "more seats")
}

test "water that stands out is put down to chance, and has its own figures beside the label" {
  set_time_limit(120s)
  tab = open_tab("/")
  tab.click("VI The mystery bottle")
  loop {
    click_all(tab, ["Toss the coins", "Open the envelope"])
    (drinkers, standing) = (classroom.results(tab)[2], tab.texts(css(".story p strong"))[0])
    tab.click("Run 200 splits")
    stood_out = count(tab) <= 10
    expect tab.is_visible("The gap stands out") == stood_out
    tab.click("Real")
    is_fluke = stood_out and tab.is_visible("The label says: Water!")
    expect tab.has_text(css(".story"), "up to about one time in twenty") == is_fluke
    expect findings(tab)[0] == drinkers and standing.ends_with(" {findings(tab)[1]}.")
    if is_fluke { break }
    tab.click("Next bottle")
  }
}

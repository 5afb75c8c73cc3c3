import test_tabs { BrowserTab, css, open_tab, role }
import ../classroom { blank_form, click_all, pasted, preview }

with test_tabs

test "pasted scores replace the invented crowd" {
  tab = classroom.open(worst: "Score low")
  expect tab.count(css(".person")) == 8 and tab.is_visible("June: no peeking")
  tab.click("Hook the worst 2")
  expect classroom.on_stage(tab) == ["Gus", "Hal"]
}

test "a dropped file is read, and its unusable lines are named" {
  tab = blank_form()
  tab.add_file("class.csv", "text/csv", "Name,A,B\nAl,1,2\nBo,away,3\nCy,4,5\nDi,6".bytes)
  tab.drop_files(css(".drop-zone"), ["class.csv"])
  expect tab.texts(css(".report p"))
    == ["Ready: 2 people, from A to B.", "Left out, for want of two plain numbers: lines 3, 5."]
}

test "a file that isn't text is refused, until something else is tried" {
  tab = blank_form()
  tab.add_file("class.xlsx", "application/zip", [0x50, 0x4b, 0xff, 0xfe])
  tab.drop_files(css(".drop-zone"), ["class.xlsx"])
  expect tab.has_text(role(:alert), "can't be read") and tab.is_disabled("Start the show")
  tab.click("Try a made-up quiz")
  expect tab.count(css(".alert")) == 0
  expect tab.is_visible("Ready: 28 people, from Quiz 1 to Quiz 2.")
}

test "chosen columns outlast a mended score, and a dialog that's closed" {
  tab = blank_form()
  tab.type("Scores", "Name,A,B,C\nAl,1,2,3\nBo,6,5,4")
  tab.type("First round", "C")
  expect tab.is_visible("Choose a different column for each round.")
  expect tab.is_disabled("Start the show")
  tab.type("First round", "A")
  tab.type("Names", "None")
  tab.type("Scores", "Name,A,B,C\nAl,9,2,3\nBo,6,5,4")
  tab.click("Cancel")
  expect tab.count(css(".person")) == 50

  tab.click("Load scores")
  tab.click("Start the show")
  tab.type("Seats on stage", "1")
  expect tab.texts(css(".placard text")) == ["6", "Row 3"]
}

test "starting the show again keeps the cure, but not the stage, the rule for ties or the steps" {
  tab = classroom.open("Al,10,4\nBo,6,8\nCy,6,7\nDi,1,1")
  click_all(tab, ["II The cure", "Teapot", "All go up"])
  expect classroom.on_stage(tab) == ["Al", "Bo", "Cy"]
  click_all(tab, ["Load scores", "Start the show"])
  expect classroom.on_stage(tab).is_empty() and tab.is_disabled("Back")
  tab.click("II The cure")
  expect tab.texts(css(".tie [aria-pressed=true]")) == ["Raffle"]
  expect classroom.on_stage(tab).size == 2 and tab.is_visible("Award the Magnetic Teapot")
}

test "a unit loses its spaces, and a blank one is points" {
  (typed, named) = each((" ms ", "ms"), ("", "points"))
  tab = pasted("Al,300,280\nBo,250,260\nCy,220,230")
  tab.type("The worst cases", "Score high")
  tab.type("Measured in", typed)
  click_all(tab, ["Start the show", "II The cure", "Award the Lucky Sock"])
  expect classroom.results(tab) == ["The 2 on stage", "average 275 → 270", "5 {named} better"]
  expect tab.texts(css(".sign")) == ["A miracle! 5 fewer {named}!"]
}

test "a new crowd starts the show again" {
  tab = classroom.open()
  tab.type("Seats on stage", "3")
  tab.click("New crowd")
  tab.click("A village of 25")
  expect tab.count(css(".person")) == 25 and classroom.on_stage(tab).is_empty()
}

test "each new crowd has new scores" {
  tab = open_tab("/")
  var seen = Set<List<Text>>()
  for _ in 0..3 {
    click_all(tab, ["New crowd", "A village of 25", "IV The trick"])
    tab.type("Seats on stage", "25")
    seen.add(tab.texts(css(".placard .score")))
  }

  expect seen.size == 3
}

test "a long list of unusable lines is cut short, and the rest are counted" {
  tab = pasted("1,2\n3,4\n" + "5,\n".repeat(15))
  expect tab.has_text(css(".report"), "lines 3, 4, 5, 6, 7, 8, 9, 10, 11, 12, 13, 14 and 3 more.")
}

test "a score that its own comma has split in two isn't loaded as other scores" {
  tab = pasted(
    each(
      "Name, Quiz 1, Quiz 2\nAl, 3,5, 4,5\nBo, 2,5, 1,5",
      "Name,May,June,Note\nAl,1,250,980,ill\nBo,900,990,ok\nCy,870,910,ok\nDi,800,820,ok",
    )
  )
  expect tab.is_disabled("Start the show")
  expect tab.has_text(css(".report"), "Line 2 has more commas than line 1")
}

test "rounds that are headed by their years don't add a person who scored 2025" {
  tab = pasted("Junction,2025,2026\nMill Lane,12,9\nHigh Street,7,8\nThe Cross,3,4")
  expect tab.is_visible("Ready: 3 people, from 2025 to 2026.")
}

test "the dialog says how it read each person, so that a wrong guess shows" {
  tab = pasted("Week,1,2\nAl,3,4.5\nBo,5,6")
  expect preview(tab) == ["1 Week 1 2", "2 Al 3 4.5", "3 Bo 5 6"]
  tab.click("Top row is headings")
  expect preview(tab) == ["2 Al 3 4.5", "3 Bo 5 6"]
}

test "names stay hidden when a sheet gains a column" {
  tab = pasted("Name,A,B\nAl,1,2\nBo,3,4")
  tab.type("Names", "None")
  tab.type("Scores", "Name,A,B,C\nAl,1,2,5\nBo,3,4,6")
  tab.click("Start the show")
  tab.type("Seats on stage", "2")
  expect classroom.on_stage(tab) == ["Row 2", "Row 3"]

  click_all(tab, ["Load scores", "Show scores"])
  tab.type("Names", "Name")
  tab.type("Scores", "Cy,1,2\nDi,3,4")
  expect preview(tab) == ["1 Cy 1 2", "2 Di 3 4"]
}

test "a None that was only guessed doesn't last, and the teacher may choose any column" {
  tab = pasted("May,June,Name\n1,2,Al\n3,4,Bo")
  expect tab.value("Names") == ""
  paste_over(tab, "Cy,1,2\nDi,3,4")
  expect preview(tab) == ["1 Cy 1 2", "2 Di 3 4"]
  paste_over(tab, "May,June,Name\n1,2,Al\n3,4,Bo")
  tab.type("Names", "Name")
  expect preview(tab) == ["2 Al 1 2", "3 Bo 3 4"]
}

test "chosen columns outlast a mended score in the top row too" {
  tab = pasted("Al,1,2,3\nBo,6,5,4")
  tab.type("First round", "Column 2")
  paste_over(tab, "Al,9,2,3\nBo,6,5,4")
  expect preview(tab) == ["1 Al 9 3", "2 Bo 6 4"]
}

test "one sheet's headings don't cost the next class its first pupil" {
  tab = pasted("Week,1,2\nAl,3,4\nBo,5,6")
  tab.click("Top row is headings")
  tab.type("Scores", "Cy,7,8\nDi,9,1\nEd,2,3")
  expect tab.texts(css(".report p")) == ["Ready: 3 people, from Round 1 to Round 2."]
}

const sheets: List<Text> = [
  "Name,A,B\nAl,1,2\nBo,3,4", "Name,D,C\nCy,5,6\nDi,7,8", "Ed,2,1\nFlo,4,3\nGus,6,5",
  "Hal,9,1\nIvy,8,2\nJo,7,3", "1,Kit,2,3\n2,Lu,4,5", "1,2\n3,4\n5,6",
]

fn paste_over(tab: BrowserTab, scores: Str) {
  tab.type("Scores", "")
  tab.paste("Scores", scores)
}

fn layout(tab: BrowserTab) -> (Text, Text, Bool) {
  (tab.value("First round"), tab.value("Second round"), tab.is_checked("Top row is headings"))
}

test "after any other sheet, a sheet is laid out as on a fresh page, but names stay hidden" {
  set_time_limit(120s)
  next = each(sheets)
  fresh = blank_form()
  paste_over(fresh, next)

  // The last sheet has no names to hide.
  for previous in sheets[..5].filter(it => it != next) {
    tab = blank_form()
    paste_over(tab, previous)
    (first, second, _) = layout(tab)
    tab.type("Names", "None")
    tab.type("First round", second)
    tab.type("Second round", first)
    tab.click("Top row is headings")
    paste_over(tab, next)
    expect layout(tab) == layout(fresh) and tab.value("Names") == ""
    tab.close()
  }
}

test "the browser asks before a reload loses typed scores" {
  tab = blank_form()
  tab.type("Scores", "Al,1,2\nBo,3,4")
  tab.reload()
  expect tab.browser_messages() == ["Leave site?"]
}

test "leaving is questioned just when the form has scores, whatever the show is doing" {
  has_scores = each(true, false)
  tab = pasted("Al,1,2\nBo,3,4")
  tab.click(each("Cancel", "Start the show"))
  click_all(tab, ["New crowd", "A village of 25"])
  if not has_scores {
    click_all(tab, ["Load scores", "Show scores"])
    tab.type("Scores", "")
  }

  tab.reload()
  expect tab.browser_messages().has("Leave site?") == has_scores
}

fn mark_book(last_heading: Str) -> Text {
  "Name,Quiz 1,Quiz 2,{last_heading}\nAl,12,15,3\nBo,18,16,-2\nCy,9,14,5\nAverage,13,15,2"
}

test "a mark book's average isn't a person, and its last column isn't a round" {
  tab = pasted(mark_book(each("Change", "TOTAL")))
  (names, people) = each(("Name", ["Al", "Bo", "Cy"]), ("None", ["Row 2", "Row 3", "Row 4"]))
  tab.type("Names", names)
  expect preview(tab) == [
    "2 {people[0]} 12 15",
    "3 {people[1]} 18 16",
    "4 {people[2]} 9 14",
    "5 Left out, as a summary of other rows",
  ]
  expect tab.texts(css(".report p"))
    == ["Ready: 3 people, from Quiz 1 to Quiz 2.", "Left out, as a summary of other rows: line 5."]
  tab.click("Start the show")
  tab.click("IV The trick")
  expect classroom.results(tab)[..3] == ["The worst 2", "average 10.5 → 14.5", "4 better"]
}

test "a form with scores in it opens covered, every time, and loses nothing" {
  scores = "Al,10,4\nBo,9,8\nCy,2,3\nDi,1,1"
  tab = blank_form()
  expect not tab.is_visible("Show scores") and tab.is_focused("Scores")
  tab.paste("Scores", scores)
  tab.type("Names", "None")
  tab.click("Start the show")
  for way_out in ["Cancel", "escape", "Start the show"] {
    tab.click("Load scores")
    expect tab.count(css(".loader :is(textarea, select, table)")) == 0 and tab.is_focused("Cancel")
    expect tab.texts(css(".loader p"))
      == ["The scores are covered, in case the class can see this screen.", "Ready: 4 people."]

    tab.click("Show scores")
    expect tab.value("Scores") == scores and tab.is_focused("Scores")
    expect preview(tab) == ["1 Row 1 10 4", "2 Row 2 9 8", "3 Row 3 2 3", "4 Row 4 1 1"]
    if way_out == "escape" { tab.press("escape") } else { tab.click(way_out) }
  }
}

test "a covered form shows nothing of a person who was taken for the headings" {
  tab = pasted("Zed,71,72\nYan,73,74\nXia,75,76\nWes,77")
  tab.click("Top row is headings")
  click_all(tab, ["Cancel", "Load scores"])
  shown = tab.texts(css(".loader"))[0]
  expect shown.contains("Ready: 2 people.")
  expect not ["Zed", "Yan", "Xia", "Wes", "7"].any(it => shown.contains(it))
}

const question = "Replace the scores in the form?"

fn give_file(tab: BrowserTab, is_dropped: Bool) {
  tab.add_file("next.csv", "text/csv", "Cy,5,6\nDi,7,8".bytes)
  if is_dropped {
    tab.drop_files(css(".drop-zone"), ["next.csv"])
  } else {
    tab.type(css("input[type=file]"), "next.csv")
  }
}

test "a file asks before it replaces scores, and declining keeps the text and the choices" {
  is_dropped = each(false, true)
  tab = blank_form()
  tab.type("Scores", "Al,1,2\nBo,3,4")
  tab.type("The worst cases", "Score high")
  tab.type("First round", "Column 3")
  tab.type("Second round", "Column 2")
  for uses_escape in [false, true] {
    give_file(tab, is_dropped)
    expect tab.is_visible(question)
    if uses_escape { tab.press("escape") } else { tab.click("Keep them") }
    expect tab.value("Scores") == "Al,1,2\nBo,3,4" and tab.value("The worst cases") == "high"
    expect preview(tab) == ["1 Al 2 1", "2 Bo 4 3"]
  }

  give_file(tab, is_dropped)
  tab.click("Replace them")
  expect preview(tab) == ["1 Cy 5 6", "2 Di 7 8"]
}

test "a file of over a million bytes is refused, with no question, and the form keeps its scores" {
  tab = pasted("Al,1,2\nBo,3,4")
  tab.add_file("huge.csv", "text/csv", "1,2\n".repeat(250_001).bytes)
  tab.drop_files(css(".drop-zone"), ["huge.csv"])
  expect tab.texts(role(:alert)) == ["That file is too large to be a list of scores."]
  expect not tab.is_visible(question) and preview(tab) == ["1 Al 1 2", "2 Bo 3 4"]
}

test "a blank form takes a file with no question" {
  tab = blank_form()
  tab.type("Scores", each("", " \n"))
  give_file(tab, each(false, true))
  expect not tab.is_visible(question) and preview(tab) == ["1 Cy 5 6", "2 Di 7 8"]
}

test "a file asks before it replaces covered scores too, and doesn't lift the cover" {
  tab = classroom.open()
  tab.click("Load scores")
  give_file(tab, each(false, true))
  tab.click("Replace them")
  expect tab.is_visible("Ready: 2 people.") and tab.count(css("textarea, .preview")) == 0
  tab.click("Show scores")
  expect preview(tab) == ["1 Cy 5 6", "2 Di 7 8"]
}

test "the made-up quiz is a clear miracle in both directions, though the class hardly moves" {
  tab = blank_form()
  click_all(tab, ["Try a made-up quiz", "Start the show", "Hook the worst 7"])

  expect tab.is_visible("Nobody is tied for the last seat.")
  click_all(tab, ["On to the cure", "Award the Lucky Sock"])
  expect classroom.results(tab) == ["The 7 on stage", "average 13 → 17.4", "4.4 points better"]
  expect tab.is_visible("5 of 7 improved.")
  click_all(tab, ["Now try it backward", "Reverse time"])
  expect classroom.results(tab)[3..]
    == ["The worst 7, backward", "average 13.7 → 17.3", "3.6 better"]
  expect tab.is_visible("Nobody is tied for the last seat.")
  tab.click("Expose the trick")
  expect classroom.results(tab)[6..] == ["All 28 together", "average 19.8 → 19.6", "0.2 worse"]
}

fn worst_two(tab: BrowserTab) -> List<Text> {
  click_all(tab, ["Start the show", "IV The trick"])
  classroom.results(tab)[..2]
}

test "the headings are found under a title, and the dialog says which line that is" {
  (title, mark) =
    each(("Year 9 science,,", ","), ("Year 9 science", ","), ("Year 9 science,,", "\t"))
  tab = pasted("{title}\nName,Quiz 1,Quiz 2\nAl,12,15\nBo,18,16\nCy,9,14".replace(",", mark))
  expect tab.texts(css(".report p"))
    == ["Ready: 3 people, from Quiz 1 to Quiz 2.", "Line 1 is a title."]
  expect preview(tab) == ["3 Al 12 15", "4 Bo 18 16", "5 Cy 9 14"]
  expect worst_two(tab) == ["The worst 2", "average 10.5 → 14.5"]
}

test "years under a title are headings, and don't join the crowd" {
  tab = pasted("Results,,\nSchool,2025,2026\nAsh,61,66\nElm,72,70\nOak,55,63")
  expect tab.is_visible("Ready: 3 people, from 2025 to 2026.")
  expect worst_two(tab) == ["The worst 2", "average 58 → 64.5"]
}

test "the top row is the first one below the titles, which are named even in a refused sheet" {
  tab = pasted("Year 9\n\n,Spring,\nWeek,1,2\nAl,3,4")
  expect preview(tab) == ["4 Week 1 2", "5 Al 3 4"]
  tab.click("Top row is headings")
  expect preview(tab) == ["5 Al 3 4"] and tab.is_disabled("Start the show")
  expect tab.is_visible("Lines 1, 3 are titles.")
}

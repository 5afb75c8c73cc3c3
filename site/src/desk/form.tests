import test_tabs { BrowserTab, css }
import ../classroom { blank_form, click_all, pasted, preview }

with test_tabs

fn paste_over(tab: BrowserTab, scores: Str) {
  tab.type("Scores", "")
  tab.paste("Scores", scores)
}

test "chosen columns outlast a mended score, and a dialog that's closed" {
  tab = blank_form()
  tab.type("Scores", "Name,A,B,C\nAl,1,2,3\nBo,6,5,4")
  tab.type("First round", "C")
  expect tab.is_visible("Choose a different column for each round.")
  expect tab.is_disabled("Start the show")
  tab.type("First round", "A")
  tab.type("Names", "None")
  tab.type("Scores", "Name,A,B,C\nAl,9,2,3\nBo,6,5,4")
  tab.click("Cancel")
  expect tab.count(css(".person")) == 50

  tab.click("Load scores")
  tab.click("Start the show")
  tab.type("Seats on stage", "1")
  expect tab.texts(css(".placard text")) == ["6", "Row 3"]
}

test "chosen columns outlast a mended score in the top row too" {
  tab = pasted("Al,1,2,3\nBo,6,5,4")
  tab.type("First round", "Column 2")
  paste_over(tab, "Al,9,2,3\nBo,6,5,4")
  expect preview(tab) == ["1 Al 9 3", "2 Bo 6 4"]
}

test "one sheet's headings don't cost the next class its first pupil" {
  tab = pasted("Week,1,2\nAl,3,4\nBo,5,6")
  tab.click("Top row is headings")
  tab.type("Scores", "Cy,7,8\nDi,9,1\nEd,2,3")
  expect tab.texts(css(".report p")) == ["Ready: 3 people, from Round 1 to Round 2."]
}

const sheets: List<Text> = [
  "Name,A,B\nAl,1,2\nBo,3,4", "Name,D,C\nCy,5,6\nDi,7,8", "Ed,2,1\nFlo,4,3\nGus,6,5",
  "Hal,9,1\nIvy,8,2\nJo,7,3", "1,Kit,2,3\n2,Lu,4,5", "1,2\n3,4\n5,6",
]

fn layout(tab: BrowserTab) -> (Text, Text, Bool) {
  (tab.value("First round"), tab.value("Second round"), tab.is_checked("Top row is headings"))
}

test "after any other sheet, a sheet is laid out as on a fresh page, but names stay hidden" {
  set_time_limit(120s)
  next = each(sheets)
  fresh = blank_form()
  paste_over(fresh, next)

  // The last sheet has no names to hide.
  for previous in sheets[..5].filter(it => it != next) {
    tab = blank_form()
    paste_over(tab, previous)
    (first, second, _) = layout(tab)
    tab.type("Names", "None")
    tab.type("First round", second)
    tab.type("Second round", first)
    tab.click("Top row is headings")
    paste_over(tab, next)
    expect layout(tab) == layout(fresh) and tab.value("Names") == ""
    tab.close()
  }
}

test "names stay hidden when a sheet gains a column" {
  tab = pasted("Name,A,B\nAl,1,2\nBo,3,4")
  tab.type("Names", "None")
  tab.type("Scores", "Name,A,B,C\nAl,1,2,5\nBo,3,4,6")
  tab.click("Start the show")
  tab.type("Seats on stage", "2")
  expect classroom.on_stage(tab) == ["Row 2", "Row 3"]

  click_all(tab, ["Load scores", "Show scores"])
  tab.type("Names", "Name")
  tab.type("Scores", "Cy,1,2\nDi,3,4")
  expect preview(tab) == ["1 Cy 1 2", "2 Di 3 4"]
}

test "a None that was only guessed doesn't last, and the teacher may choose any column" {
  tab = pasted("May,June,Name\n1,2,Al\n3,4,Bo")
  expect tab.value("Names") == ""
  paste_over(tab, "Cy,1,2\nDi,3,4")
  expect preview(tab) == ["1 Cy 1 2", "2 Di 3 4"]
  paste_over(tab, "May,June,Name\n1,2,Al\n3,4,Bo")
  tab.type("Names", "Name")
  expect preview(tab) == ["2 Al 1 2", "3 Bo 3 4"]
}

test "a unit loses its spaces, and a blank one is points" {
  (typed, named) = each((" ms ", "ms"), ("", "points"))
  tab = pasted("Al,300,280\nBo,250,260\nCy,220,230")
  tab.type("The worst cases", "Score high")
  tab.type("Measured in", typed)
  click_all(tab, ["Start the show", "II The cure", "Award the Lucky Sock"])
  expect classroom.results(tab) == ["The 2 on stage", "average 275 → 270", "5 {named} better"]
  expect tab.texts(css(".sign")) == ["A miracle! 5 fewer {named}!"]
}

test "the browser asks before a reload loses typed scores" {
  tab = blank_form()
  tab.type("Scores", "Al,1,2\nBo,3,4")
  tab.reload()
  expect tab.browser_messages() == ["Leave site?"]
}

test "leaving is questioned just when the form has scores, whatever the show is doing" {
  has_scores = each(true, false)
  tab = pasted("Al,1,2\nBo,3,4")
  tab.click(each("Cancel", "Start the show"))
  click_all(tab, ["New crowd", "A village of 25"])
  if not has_scores {
    click_all(tab, ["Load scores", "Show scores"])
    tab.type("Scores", "")
  }

  tab.reload()
  expect tab.browser_messages().has("Leave site?") == has_scores
}

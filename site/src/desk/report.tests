import test_tabs { BrowserTab, css }
import ../classroom { click_all, pasted, preview }

with test_tabs

fn worst_two(tab: BrowserTab) -> List<Text> {
  click_all(tab, ["Start the show", "IV The trick"])
  classroom.results(tab)[..2]
}

test "the headings are found under a title, and the dialog says which line that is" {
  (title, mark) =
    each(("Year 9 science,,", ","), ("Year 9 science", ","), ("Year 9 science,,", "\t"))
  tab = pasted("{title}\nName,Quiz 1,Quiz 2\nAl,12,15\nBo,18,16\nCy,9,14".replace(",", mark))
  expect tab.texts(css(".report p"))
    == ["Ready: 3 people, from Quiz 1 to Quiz 2.", "Line 1 is a title."]
  expect preview(tab) == ["3 Al 12 15", "4 Bo 18 16", "5 Cy 9 14"]
  expect worst_two(tab) == ["The worst 2", "average 10.5 → 14.5"]
}

test "years under a title are headings, and don't join the crowd" {
  tab = pasted("Results,,\nSchool,2025,2026\nAsh,61,66\nElm,72,70\nOak,55,63")
  expect tab.is_visible("Ready: 3 people, from 2025 to 2026.")
  expect worst_two(tab) == ["The worst 2", "average 58 → 64.5"]
}

test "the top row is the first one below the titles, which are named even in a refused sheet" {
  tab = pasted("Year 9\n\n,Spring,\nWeek,1,2\nAl,3,4")
  expect preview(tab) == ["4 Week 1 2", "5 Al 3 4"]
  tab.click("Top row is headings")
  expect preview(tab) == ["5 Al 3 4"] and tab.is_disabled("Start the show")
  expect tab.is_visible("Lines 1, 3 are titles.")
}

test "rounds that are headed by their years don't add a person who scored 2025" {
  tab = pasted("Junction,2025,2026\nMill Lane,12,9\nHigh Street,7,8\nThe Cross,3,4")
  expect tab.is_visible("Ready: 3 people, from 2025 to 2026.")
}

test "a long list of unusable lines is cut short, and the rest are counted" {
  tab = pasted("1,2\n3,4\n" + "5,\n".repeat(15))
  expect tab.has_text(css(".report"), "lines 3, 4, 5, 6, 7, 8, 9, 10, 11, 12, 13, 14 and 3 more.")
}

fn mark_book(last_heading: Str) -> Text {
  "Name,Quiz 1,Quiz 2,{last_heading}\nAl,12,15,3\nBo,18,16,-2\nCy,9,14,5\nAverage,13,15,2"
}

test "a mark book's average isn't a person, and its last column isn't a round" {
  tab = pasted(mark_book(each("Change", "TOTAL")))
  (names, people) = each(("Name", ["Al", "Bo", "Cy"]), ("None", ["Row 2", "Row 3", "Row 4"]))
  tab.type("Names", names)
  expect preview(tab) == [
    "2 {people[0]} 12 15",
    "3 {people[1]} 18 16",
    "4 {people[2]} 9 14",
    "5 Left out, as a summary of other rows",
  ]
  expect tab.texts(css(".report p"))
    == ["Ready: 3 people, from Quiz 1 to Quiz 2.", "Left out, as a summary of other rows: line 5."]
  tab.click("Start the show")
  tab.click("IV The trick")
  expect classroom.results(tab)[..3] == ["The worst 2", "average 10.5 → 14.5", "4 better"]
}

test "a score that its own comma has split in two isn't loaded as other scores" {
  tab = pasted(
    each(
      "Name, Quiz 1, Quiz 2\nAl, 3,5, 4,5\nBo, 2,5, 1,5",
      "Name,May,June,Note\nAl,1,250,980,ill\nBo,900,990,ok\nCy,870,910,ok\nDi,800,820,ok",
    )
  )
  expect tab.is_disabled("Start the show")
  expect tab.has_text(css(".report"), "Line 2 has more commas than line 1")
}

import test_tabs { BrowserTab, css }
import ../classroom { click_all, pasted, preview }

with test_tabs

// Starts the show, and returns each person's name and scores once both rounds can be seen.
fn in_the_show(tab: BrowserTab) -> List<Text> {
  click_all(tab, ["Start the show", "IV The trick"])
  classroom.ledger(tab).rows.map(row => "{row[0]} {row[3]} {row[4]}").sorted()
}

test "headings that were taken for a person leave the preview and the show together" {
  tab = pasted("Name,1,2\nAl,12,15.5\nBo,18,16")
  expect preview(tab) == ["1 Name 1 2", "2 Al 12 15.5", "3 Bo 18 16"]
  tab.click("Top row is headings")
  expect preview(tab) == ["2 Al 12 15.5", "3 Bo 18 16"]
  expect in_the_show(tab) == ["Al 12 15.5", "Bo 18 16"]
}

test "the preview follows each edit and choice, with scores as they'll be used" {
  tab = pasted("Name;A;B;C\nZoe;1.250;3,5;80%\n\nBo;1;away;2\nAl;4;5;0.1234567")
  expect tab.texts(css(".preview th")) == ["Line", "Name", "B", "C"]
  expect preview(tab)
    == ["2 Zoe 3.5 80", "4 Left out, for want of two plain numbers", "5 Al 5 0.123457"]
  tab.type("First round", "A")
  expect tab.texts(css(".preview th")) == ["Line", "Name", "A", "C"]
  expect preview(tab) == ["2 Zoe 1.25 80", "4 Bo 1 2", "5 Al 4 0.123457"]
  tab.type("Scores", "Name;A;B;C\nZoe;1.250;3,5;80%\nBo;7;6;2")
  expect preview(tab) == ["2 Zoe 1.25 80", "3 Bo 7 2"]
  expect in_the_show(tab) == ["Bo 7 2", "Zoe 1.25 80"]
}

test "a sheet of bars is read below its title, and someone with no name goes by their line" {
  tab = pasted("Year 9\nName|A|B\nAl|3,5|4\n|9|8%\nCy|6|7")
  expect tab.texts(css(".report p")) == ["Ready: 3 people, from A to B.", "Line 1 is a title."]
  expect preview(tab) == ["3 Al 3.5 4", "4 Row 4 9 8", "5 Cy 6 7"]
}

test "a sheet with too few people is previewed too, which shows why" {
  tab = pasted("Al,1,2\nMean,1,2")
  expect preview(tab) == ["1 Al 1 2", "2 Left out, as a summary of other rows"]
  expect tab.is_disabled("Start the show")
}

test "the preview scrolls to the last of 500 people, and leaves the buttons on the screen" {
  set_time_limit(120s)
  tab = pasted(List.filled_by(500, i => "Pupil {i + 1},{i},7").join("\n"))
  tab.resize(1280, 720)
  button = tab.bounding_box("Start the show")
  expect button.y + button.height < 720.0 and preview(tab)[0] == "1 Pupil 1 0 7"
  tab.scroll_by(css(".preview"), 0.0, 100_000.0)
  expect preview(tab).last() == "500 Pupil 500 499 7"
  tab.resize(360, 740)
  expect not tab.overflows_horizontally(css(".preview"))
    and not tab.overflows_horizontally(css(".loader"))
}

import test_tabs { BrowserTab, css, role }
import ../classroom { blank_form, click_all, pasted, preview }

with test_tabs

test "pasted scores replace the invented crowd" {
  tab = classroom.open(worst: "Score low")
  expect tab.count(css(".person")) == 8 and tab.is_visible("June: no peeking")
  tab.click("Hook the worst 2")
  expect classroom.on_stage(tab) == ["Gus", "Hal"]
}

test "starting the show again keeps the cure, but not the stage, the rule for ties or the steps" {
  tab = classroom.open("Al,10,4\nBo,6,8\nCy,6,7\nDi,1,1")
  click_all(tab, ["II The cure", "Teapot", "All go up"])
  expect classroom.on_stage(tab) == ["Al", "Bo", "Cy"]
  click_all(tab, ["Load scores", "Start the show"])
  expect classroom.on_stage(tab).is_empty() and tab.is_disabled("Back")
  tab.click("II The cure")
  expect tab.texts(css(".tie [aria-pressed=true]")) == ["Raffle"]
  expect classroom.on_stage(tab).size == 2 and tab.is_visible("Award the Magnetic Teapot")
}

test "the made-up quiz is a clear miracle in both directions, though the class hardly moves" {
  tab = blank_form()
  click_all(tab, ["Try a made-up quiz", "Start the show", "Hook the worst 7"])

  expect tab.is_visible("Nobody is tied for the last seat.")
  click_all(tab, ["On to the cure", "Award the Lucky Sock"])
  expect classroom.results(tab) == ["The 7 on stage", "average 13 → 17.4", "4.4 points better"]
  expect tab.is_visible("5 of 7 improved.")
  click_all(tab, ["Now try it backward", "Reverse time"])
  expect classroom.results(tab)[3..]
    == ["The worst 7, backward", "average 13.7 → 17.3", "3.6 better"]
  expect tab.is_visible("Nobody is tied for the last seat.")
  tab.click("Expose the trick")
  expect classroom.results(tab)[6..] == ["All 28 together", "average 19.8 → 19.6", "0.2 worse"]
}

test "a form with scores in it opens covered, every time, and loses nothing" {
  scores = "Al,10,4\nBo,9,8\nCy,2,3\nDi,1,1"
  tab = blank_form()
  expect not tab.is_visible("Show scores") and tab.is_focused("Scores")
  tab.paste("Scores", scores)
  tab.type("Names", "None")
  tab.click("Start the show")
  for way_out in ["Cancel", "escape", "Start the show"] {
    tab.click("Load scores")
    expect tab.count(css(".loader :is(textarea, select, table)")) == 0 and tab.is_focused("Cancel")
    expect tab.texts(css(".loader p"))
      == ["The scores are covered, in case the class can see this screen.", "Ready: 4 people."]

    tab.click("Show scores")
    expect tab.value("Scores") == scores and tab.is_focused("Scores")
    expect preview(tab) == ["1 Row 1 10 4", "2 Row 2 9 8", "3 Row 3 2 3", "4 Row 4 1 1"]
    if way_out == "escape" { tab.press("escape") } else { tab.click(way_out) }
  }
}

test "a covered form shows nothing of a person who was taken for the headings" {
  tab = pasted("Zed,71,72\nYan,73,74\nXia,75,76\nWes,77")
  tab.click("Top row is headings")
  click_all(tab, ["Cancel", "Load scores"])
  shown = tab.texts(css(".loader"))[0]
  expect shown.contains("Ready: 2 people.")
  expect not ["Zed", "Yan", "Xia", "Wes", "7"].any(it => shown.contains(it))
}

test "a dropped file is read, and its unusable lines are named" {
  tab = blank_form()
  tab.add_file("class.csv", "text/csv", "Name,A,B\nAl,1,2\nBo,away,3\nCy,4,5\nDi,6".bytes)
  tab.drop_files(css(".drop-zone"), ["class.csv"])
  expect tab.texts(css(".report p"))
    == ["Ready: 2 people, from A to B.", "Left out, for want of two plain numbers: lines 3, 5."]
}

test "a file that isn't text is refused, until something else is tried" {
  tab = blank_form()
  tab.add_file("class.xlsx", "application/zip", [0x50, 0x4b, 0xff, 0xfe])
  tab.drop_files(css(".drop-zone"), ["class.xlsx"])
  expect tab.has_text(role(:alert), "can't be read") and tab.is_disabled("Start the show")
  tab.click("Try a made-up quiz")
  expect tab.count(css(".alert")) == 0
  expect tab.is_visible("Ready: 28 people, from Quiz 1 to Quiz 2.")
}

const question = "Replace the scores in the form?"

fn give_file(tab: BrowserTab, is_dropped: Bool) {
  tab.add_file("next.csv", "text/csv", "Cy,5,6\nDi,7,8".bytes)
  if is_dropped {
    tab.drop_files(css(".drop-zone"), ["next.csv"])
  } else {
    tab.type(css("input[type=file]"), "next.csv")
  }
}

test "a file of over a million bytes is refused, with no question, and the form keeps its scores" {
  tab = pasted("Al,1,2\nBo,3,4")
  tab.add_file("huge.csv", "text/csv", "1,2\n".repeat(250_001).bytes)
  tab.drop_files(css(".drop-zone"), ["huge.csv"])
  expect tab.texts(role(:alert)) == ["That file is too large to be a list of scores."]
  expect not tab.is_visible(question) and preview(tab) == ["1 Al 1 2", "2 Bo 3 4"]
}

test "a blank form takes a file with no question" {
  tab = blank_form()
  tab.type("Scores", each("", " \n"))
  give_file(tab, each(false, true))
  expect not tab.is_visible(question) and preview(tab) == ["1 Cy 5 6", "2 Di 7 8"]
}

test "a file asks before it replaces scores, and declining keeps the text and the choices" {
  is_dropped = each(false, true)
  tab = blank_form()
  tab.type("Scores", "Al,1,2\nBo,3,4")
  tab.type("The worst cases", "Score high")
  tab.type("First round", "Column 3")
  tab.type("Second round", "Column 2")
  for uses_escape in [false, true] {
    give_file(tab, is_dropped)
    expect tab.is_visible(question)
    if uses_escape { tab.press("escape") } else { tab.click("Keep them") }
    expect tab.value("Scores") == "Al,1,2\nBo,3,4" and tab.value("The worst cases") == "high"
    expect preview(tab) == ["1 Al 2 1", "2 Bo 4 3"]
  }

  give_file(tab, is_dropped)
  tab.click("Replace them")
  expect preview(tab) == ["1 Cy 5 6", "2 Di 7 8"]
}

test "a file asks before it replaces covered scores too, and doesn't lift the cover" {
  tab = classroom.open()
  tab.click("Load scores")
  give_file(tab, each(false, true))
  tab.click("Replace them")
  expect tab.is_visible("Ready: 2 people.") and tab.count(css("textarea, .preview")) == 0
  tab.click("Show scores")
  expect preview(tab) == ["1 Cy 5 6", "2 Di 7 8"]
}

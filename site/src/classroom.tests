// A class whose every figure can be worked out by hand, for the page tests to load.
import test_tabs { BrowserTab, css, open_tab }

// May averages 12.5, and June 12.75. Cy, Di and Ed tie in May.
pub const scores = """
  Name,May,June
  Al,21,12
  Bo,18,19
  Cy,15,9
  Di,15,15
  Ed,15,10
  Flo,7,21
  Gus,5,5
  Hal,4,11
  """

// A new page, with Load scores open on a blank form.
pub fn blank_form() -> BrowserTab {
  tab = open_tab("/")
  tab.click("Load scores")
  tab
}

pub fn pasted(text: Str) -> BrowserTab {
  tab = blank_form()
  tab.paste("Scores", text)
  tab
}

pub fn open(text: Str = scores, worst: Str = "Score high") -> BrowserTab {
  tab = pasted(text)
  tab.type("The worst cases", worst)
  tab.click("Start the show")
  tab
}

// An invented town in act VI, in which everyone has their usual count on every day.
pub fn still_town(seats: Int) -> BrowserTab {
  tab = open_tab("/")
  tab.click("IV The trick")
  tab.type("How much is luck?", "0")
  tab.type("Seats on stage", "{seats}")
  tab.click("VI The mystery bottle")
  tab
}

pub fn click_all(tab: BrowserTab, labels: [Str]) {
  for label in labels { tab.click(label) }
}

// Goes through bottles until one has this gap, and stops at its call.
pub fn find_bottle(tab: BrowserTab, gap: Str) {
  loop {
    click_all(tab, ["Toss the coins", "Open the envelope", "Run 200 splits"])
    if tab.has_text(css(".story"), "yours: {gap}.") { return }
    click_all(tab, ["Can't tell", "Next bottle"])
  }
}

pub fn on_stage(tab: BrowserTab) -> List<Text> { tab.texts(css(".on-stage .name")) }

// In the wide theater, the scores from 4 to 21 make 18 columns between margins of 26.
pub fn x_of(score: F64) -> F64 { 26.0 + (score - 3.5) * 908.0 / 18.0 }

// Each result in the playbill gives three texts: its label, its averages and its change.
pub fn results(tab: BrowserTab) -> List<Text> { tab.texts(css(".result > *")) }

// Reads back the scores at the two ends of the nth person's thread, counting from 1.
pub fn thread(tab: BrowserTab, nth: Int) -> List<F64> {
  ["x1", "x2"].filter_map(end => {
    x = try tab.attribute(css(".thread:nth-child({nth})"), end)?.to_float()
    ((x - 26.0) * 18.0 / 908.0 + 3.5).round_to(3)
  })
}

// The rows of the record of tosses, such as "1 2 5 ahead" for the first toss, of 2 people.
pub fn record(tab: BrowserTab) -> List<Text> { tab.texts(css(".record tbody tr[aria-rowindex]")) }

// The rows of the scoreboard, such as "1 12 5 ahead 4 Water Real" for a wrong call on bottle 1.
pub fn scoreboard(tab: BrowserTab) -> List<Text> {
  tab.texts(css(".scoreboard tbody tr[aria-rowindex]"))
}

// The rows of the preview, such as "2 Al 12 15" for the sheet's second line.
pub fn preview(tab: BrowserTab) -> List<Text> { tab.texts(css(".preview tbody tr[aria-rowindex]")) }

pub data Ledger { headings: List<Text>, rows: List<List<Text>> }

// Opens the ledger, reads it and closes it again.
pub fn ledger(tab: BrowserTab) -> Ledger {
  tab.click("Ledger")
  (headings, cells) = (tab.texts(css(".ledger th")), tab.texts(css(".ledger td")))
  tab.click("Close")
  rows = cells.chunks(headings.size).map(it => List<Text>.filled_by(it.size, i => it[i]))
  Ledger { headings, rows }
}

pub fn Ledger.column(self, heading: Str) -> List<Text> {
  index = @headings.find(heading) else panic("the ledger has no such column")
  @rows.map(it => it[index])
}

// Ways of writing a sheet, and of reading one as the form would, for this folder's tests.
import ../crowd { Amount }
import ./columns { guess_columns }
import ./reading { Reading, read }
import ./sheet { parse }

pub fn guess_and_read(text: Str) -> Reading {
  sheet = parse(text)
  read(sheet, guess_columns(sheet), "points", :low)
}

pub fn summary(text: Str) -> Text {
  found = guess_and_read(text).crowd
  people = found.people.map(it => "{it.name} {crowd.plain(it.earlier)} {crowd.plain(it.later)}")
  "{found.earlier_name}/{found.later_name}: {people.join("; ")}"
}

pub type Writing = whole | point | comma | quoted_comma | thousands
pub type Between = comma | comma_and_space | semicolon | tab

// A cell as someone might write it, and the score that they'd mean.
pub fn written(number: u8, how: Writing) -> (Text, Amount) {
  whole = Amount.units(Int(number) * 1_000_000)
  match how {
    :whole => ("{number}", whole)
    :point => ("{number}.5", whole + 0.5)
    :comma => ("{number},5", whole + 0.5)
    :quoted_comma => ("\"{number},5\"", whole + 0.5)
    :thousands => ("1,{number.zero_pad(3)}", whole + 1000)
  }
}

pub table mark(between: Between) -> Str {
  :comma           => ","
  :comma_and_space => ", "
  :semicolon       => ";"
  :tab             => "\t"
}

pub table Headings | text: Str {
  nothing          | ""
  words            | "Name|May|June\n"
  years            | "Name|2025|2026\n"
  units            | "Name, first|Time 1, s|Time 2, s\n"
}

pub table Title | text: Str {
  words         | "Year 9 science"
  year          | "2027"
  sum           | "Total"
  commas        | "Biology, Year 9, Set 2, Spring term"
  numbers       | "Sets 1, 2, 3"
  semicolon     | "Year 9; set 2"
  bar           | "Year 9 | set 2"
  tab           | "Year 9\tset 2"
  quotation     | "\"Hiccups\" in Year 9"
  two_lines     | "Year 9\nSpring term"
}

// A cell as a spreadsheet saves it, though one that's typed may have bare quotation marks.
pub fn saved(cell: Str, separator: Str) -> Text {
  if cell.contains(separator) or cell.has('\n') { quoted(cell) } else { cell }
}

pub fn quoted(cell: Str) -> Text { "\"{cell.replace("\"", "\"\"")}\"" }

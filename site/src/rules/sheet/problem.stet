// Why a sheet is refused.
import ../crowd

pub type Problem =
  | bad_quotes(line: Size)
  | extra_commas(line: Size, than: Size)
  | one_column
  | same_column
  | too_few
  | too_many(count: Size)

pub fn Problem.message(self) -> Text {
  match self {
    :bad_quotes(line) => "Line {line} can't be read. Look for a quotation mark that isn't closed."
    :extra_commas(line, than) => "Line {line} has more commas than line {than}, so a score may have been cut in two. Give them the same number, and write scores like 3.5 or 1250."
    :one_column => "Each line needs two scores, with a comma or a tab between them."
    :same_column => "Choose a different column for each round."
    :too_few =>
      "The show needs at least {crowd.min_people} people who have a number in both rounds."
    :too_many(count) => "That's {count} people, and the tent holds {crowd.max_people}."
  }
}

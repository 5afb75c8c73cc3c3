// The people in the show, and their two rounds of scores.

// A trial needs two people. Beyond the upper limit, the cartoon crowd is too small to make out.
pub const min_people = 2
pub const max_people = 500

// Scores are exact, so two that look alike are a tie.
pub type Amount = Decimal(6)
pub type Score = Amount where -1_000_000_000 <= it <= 1_000_000_000

// The rounds in the order that they were really measured. The show may treat either as first.
pub type Round = earlier | later

// The end of the scale where the worst cases are: high for hiccups, and low for marks in a quiz.
pub type End = high | low

// `usual` is the score that they'd have without luck. It's known only for an invented person.
pub data Person { name: Text, earlier: Score, later: Score, usual: Score? = none }

pub data Crowd {
  people: List<Person>,
  earlier_name: Text,
  later_name: Text,
  unit: Text,
  worst: End,
} where min_people <= people.size <= max_people

pub table Round.other(self) -> Round {
  :earlier => :later
  :later   => :earlier
}

// Turns an amount so that higher is worse.
pub fn End.badness(self, amount: Amount) -> Amount {
  if self == :high { amount } else { -amount }
}

pub fn Person.score(self, round: Round) -> Score {
  if round == :earlier { @earlier } else { @later }
}

// A person's id is their place in the list.
pub fn Crowd.ids(self) -> List<Size> { List.filled_by(@people.size, id => id) }

pub fn Crowd.scores(self, round: Round) -> List<Score> { @people.map(it => it.score(round)) }

// How far a person moved away from the worst end, going from `first` to the other round.
pub fn Crowd.gain(self, id: Size, first: Round) -> Amount {
  @worst.badness(@people[id].score(first) - @people[id].score(first.other()))
}

pub fn Crowd.round_name(self, round: Round) -> Str {
  if round == :earlier { @earlier_name } else { @later_name }
}

pub fn Crowd.is_invented(self) -> Bool { @people[0].usual is not none }

// Writes an amount with no zeros trailing after its point.
pub fn plain(amount: Amount) -> Text {
  var text = amount.text()
  while text.ends_with("0") { text.truncate(text.size - 1) }
  if text.ends_with(".") { text.truncate(text.size - 1) }
  text
}

expect plain(120) == "120" and plain(0) == "0" and plain(-0.25) == "-0.25"

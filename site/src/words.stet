// The sentences that depend on the scores.
import ./rules/bottle { Contents }
import ./rules/crowd { Amount, Crowd }
import ./rules/results { Comparison }
import ./rules/show { Show }

// What the sign over the stage says.
pub fn headline(show: Show) -> Text {
  if show.act() == :trick { return "The secret ingredient: picking the worst" }
  if show.act().has_coins() { return "On trial: {remedy(show)}" }
  if not show.is_sealed() and results.of_stage(show, show.first()) is some(outcome) {
    return boast(show, outcome.gain)
  }

  match show.selection().stage.size {
    0 => "Step right up! Who has it worst?"
    1 => "The worst case in town"
    count => "The {count} worst cases in town"
  }
}

pub fn remedy(show: Show) -> Str {
  if show.act() == :bottle { "the mystery bottle" } else { show.cure.title }
}

fn boast(show: Show, gain: Amount) -> Text {
  if gain <= 0 { return "No miracle today. No refunds!" }
  direction = if show.crowd.worst == :high { "fewer" } else { "more" }
  cry = if show.first() == :later { "It cures the past!" } else { "A miracle!" }
  "{cry} {crowd.plain(gain)} {direction} {show.crowd.unit}!"
}

pub fn scale_hint(people: Crowd) -> Text {
  if people.worst == :high { "more {people.unit}: worse →" } else { "← fewer {people.unit}: worse" }
}

// Says who is tied for the last seats, or returns none if nobody is.
pub fn tie(show: Show) -> Text? {
  picked = show.selection()
  example = try picked.tied.first()
  score = crowd.plain(show.crowd.people[example.id].score(show.first()))
  seats_left = show.seats - picked.stage.count(it => it.badness > example.badness)
  "A tie! {picked.tied.size} people on {score}, and {seats_left.with_noun("seat", "seats")} left."
}

pub fn change(gain: Amount) -> Text { change_in(none, gain) }

pub fn change_in(unit: Str?, gain: Amount) -> Text {
  if gain == 0 { return "no change" }
  size = unit.map(it => measure(gain.abs(), it)) else crowd.plain(gain.abs())
  "{size} {if gain > 0 { "better" } else { "worse" }}"
}

// Only the page's own units have a singular. A teacher's, such as "ms", stays as it was typed.
fn measure(size: Amount, unit: Str) -> Text {
  if size == 1 and unit is "hiccups" | "points" { return "1 {unit[..unit.size - 1]}" }
  "{crowd.plain(size)} {unit}"
}

test change_in {
  "hiccups", 5 => "5 hiccups better"
  "hiccups", 1 => "1 hiccup better"
  "points", -1 => "1 point worse"
  "ms", 1      => "1 ms better"
  "points", 0  => "no change"
}

pub fn gap(advantage: Amount) -> Text {
  if advantage == 0 { return "a dead heat" }
  "{crowd.plain(advantage.abs())} {if advantage > 0 { "ahead" } else { "behind" }}"
}

// What goes beside a bottle's label, as a title and a figure for each.
pub fn findings(comparison: Comparison, contents: Contents) -> List<(Text, Text)> {
  [
    ("Doctor's figure", change(comparison.treated.gain)),
    ("Fair gap", gap(comparison.advantage)),
    ("Strength", measure(contents.strength, "hiccups")),
  ]
}

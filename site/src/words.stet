// The sentences that depend on the scores.
import ./rules/crowd { Crowd }
import ./rules/show { Show }

// What the sign over the stage says.
pub fn headline(show: Show) -> Text {
  match show.selection().stage.size {
    0 => "Step right up! Who has it worst?"
    1 => "The worst case in town"
    count => "The {count} worst cases in town"
  }
}

pub fn scale_hint(people: Crowd) -> Text {
  if people.worst == :high { "more {people.unit}: worse →" } else { "← fewer {people.unit}: worse" }
}

// Says who is tied for the last seats, or returns none if nobody is.
pub fn tie(show: Show) -> Text? {
  picked = show.selection()
  example = try picked.tied.first()
  score = crowd.plain(show.crowd.people[example.id].score(show.first()))
  seats_left = show.seats - picked.stage.count(it => it.badness > example.badness)
  "A tie! {picked.tied.size} people on {score}, and {seats_left.with_noun("seat", "seats")} left."
}

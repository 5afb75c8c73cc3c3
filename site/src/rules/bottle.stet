// A mystery bottle, which is the only remedy in the show that may really work.
import random
import ./crowd { Amount, Crowd, Score }
import ./invent { Recipe }
import ./show { Show }

// A gap stands out if no more than this many of the repeats do as well.
const most_that_stand_out = 10

// `strength` is how many hiccups it takes away.
pub table Contents | label: Str | strength: Amount {
  real             | "Real"     | 5
  water            | "Water"    | 0
}

// `without` is each person's count on this bottle's Trial day, if they don't drink it.
pub data Bottle { contents: Contents, without: List<Score> } where without.all(it => it >= 0)

// Each `run` has its own contents and its own day. Neither knows who will be on the stage.
pub fn fill(town: Crowd, recipe: Recipe, run: Int) -> Bottle {
  var rng = random.stream(recipe.seed, run)
  contents: Contents = if rng.below(2) == 0 { :real } else { :water }
  Bottle { contents, without: invent.another_day(town, recipe.luck, edit rng) }
}

// Everyone's count on Trial day.
pub fn Bottle.counts(self, drinkers: [Size]) -> List<Score> {
  List.filled_by(@without.size, id => {
    if drinkers.has(id) { max(@without[id] - @contents.strength, 0) } else { @without[id] }
  })
}

// The show as the page is given it, with Trial day in place of Tuesday. The treated have drunk.
pub fn Bottle.seen_in(self, show: Show) -> Show {
  require @without.size == show.crowd.people.size

  show.with_later("Trial day", @counts(show.groups()?.treated else [])).as_seen()
}

pub fn stands_out(as_far_ahead: Size) -> Bool { as_far_ahead <= most_that_stand_out }

expect stands_out(10) and not stands_out(11)

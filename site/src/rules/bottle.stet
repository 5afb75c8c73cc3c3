// A mystery bottle, which is the only remedy in the show that may really work.
import random
import ./crowd { Amount, Crowd, Person, Score }
import ./invent { Recipe }
import ./show { Show }

// A gap stands out if no more than this many of the repeats do as well.
const most_that_stand_out = 10

// `strength` is how many hiccups it takes away.
pub table Contents | label: Str | strength: Amount {
  real             | "Real"     | 5
  water            | "Water"    | 0
}

// `without` is each person's count on this bottle's Trial day, if they don't drink it.
pub data Bottle { contents: Contents, without: List<Score> } where without.all(it => it >= 0)

// Each `run` has its own contents and its own day. Neither knows who will be on the stage.
pub fn fill(town: Crowd, recipe: Recipe, run: Int) -> Bottle {
  claim result.without.size == town.people.size

  var rng = random.stream(recipe.seed, run)
  contents: Contents = if rng.below(2) == 0 { :real } else { :water }
  Bottle { contents, without: invent.another_day(town, recipe.luck, edit rng) }
}

// Everyone's count on Trial day.
pub fn Bottle.counts(self, drinkers: [Size]) -> List<Score> {
  claim result.size == @without.size
  claim every id, count in result {
    is_dosed = @contents == :real and drinkers.has(id)
    count.units
      == (if is_dosed { max(@without[id].units - 5_000_000, 0) } else { @without[id].units })
  }

  // It never adds a hiccup, or leaves anyone with fewer than none.
  claim every id, count in result { 0 <= count <= @without[id] }

  List.filled_by(@without.size, id => {
    if drinkers.has(id) { max(@without[id] - @contents.strength, 0) } else { @without[id] }
  })
}

// The show as the page is given it, with Trial day in place of Tuesday. The treated have drunk.
pub fn Bottle.seen_in(self, show: Show) -> Show {
  require @without.size == show.crowd.people.size

  show.with_later("Trial day", @counts(show.groups()?.treated else [])).as_seen()
}

pub fn stands_out(as_far_ahead: Size) -> Bool { as_far_ahead <= most_that_stand_out }

expect stands_out(10) and not stands_out(11)

// Until the envelope is opened, the page is given the very same show for any bottle and any day.
pub proof fn a_sealed_bottle_is_unseen(a: Bottle, b: Bottle, show: Show) {
  require show.scene is :bottle(:waiting | :tossed)
  require a.without.size == b.without.size == show.crowd.people.size

  claim identical(a.seen_in(show), b.seen_in(show))
}

// The page is given the show as it is but for the second round, so the contents can show only
// there. Once that's open, it has Trial day, changed just for the treated and just by medicine.
pub proof fn only_the_drinkers_counts_change(bottle: Bottle, show: Show) {
  require show.act() == :bottle, bottle.without.size == show.crowd.people.size

  spec seen = bottle.seen_in(show)
  claim seen.crowd.people.size == show.crowd.people.size
  claim identical(seen, show.with_later("Trial day", seen.crowd.scores(:later)))
  claim every id, person in seen.crowd.people {
    identical(person, Person { ..show.crowd.people[id], later: person.later })
  }

  claim if show.scene is :bottle(:opened | :repeated) | :label(_) {
    every id, person in seen.crowd.people {
      is_dosed = bottle.contents == :real and show.groups_in(0).treated.has(id)
      without = bottle.without[id].units
      person.later.units == (if is_dosed { max(without - 5_000_000, 0) } else { without })
    }
  }
}

// Neither the contents nor Trial day has a say in the stage, or in any of the splits.
pub proof fn a_bottle_picks_nobody(bottle: Bottle, real: Show, repeat: Size) {
  require real.act() == :bottle, bottle.without.size == real.crowd.people.size

  spec seen = bottle.seen_in(real)
  claim seen.selection() == real.selection() and seen.groups() == real.groups()
  claim seen.groups_in(repeat) == real.groups_in(repeat)

  show.outcomes_play_no_part(seen, real, repeat)
}

// Once the envelope is open, the page is given the same Trial day in every scene.
pub proof fn an_open_day_stays_put(bottle: Bottle, a: Show, b: Show) {
  require a.scene is :bottle(:opened | :repeated), b.scene is :bottle(:opened | :repeated)
  require show.are_alike(a, b), bottle.without.size == a.crowd.people.size

  claim show.are_alike(bottle.seen_in(a), bottle.seen_in(b))
}

// A mystery bottle, which is the only remedy in the show that may really work.
import random
import ./crowd { Amount, Crowd, Score }
import ./invent { Recipe }

// `strength` is how many hiccups it takes away.
pub table Contents | label: Str | strength: Amount {
  real             | "Real"     | 5
  water            | "Water"    | 0
}

// `without` is each person's count on this bottle's Trial day, if they don't drink it.
pub data Bottle { contents: Contents, without: List<Score> } where without.all(it => it >= 0)

// Each `run` has its own contents and its own day. Neither knows who will be on the stage.
pub fn fill(town: Crowd, recipe: Recipe, run: Int) -> Bottle {
  var rng = random.stream(recipe.seed, run)
  contents: Contents = if rng.below(2) == 0 { :real } else { :water }
  Bottle { contents, without: invent.another_day(town, recipe.luck, edit rng) }
}

// Everyone's count on Trial day.
pub fn Bottle.counts(self, drinkers: [Size]) -> List<Score> {
  List.filled_by(@without.size, id => {
    if drinkers.has(id) { max(@without[id] - @contents.strength, 0) } else { @without[id] }
  })
}

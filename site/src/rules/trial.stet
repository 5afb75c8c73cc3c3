// Splitting cases into two groups by the toss of a coin. This file sees only ids and coins, and
// never a score.
import random

pub const repeats = 200

pub data Groups { treated: List<Size> = [], untreated: List<Size> = [] }

// `cases` are in order of how bad they are, so the first two are alike, as are the next two, and so
// on. Each pair has a coin, and heads gives the cure to the first of them. A case that's left over
// has a coin to itself.
pub fn split(cases: [Size], heads: [Bool]) -> Groups {
  require cases.size <= 2 * heads.size

  claim is_permutation(result.treated + result.untreated, cases)
  claim if cases.all_distinct(id => id) {
    every id in result.treated { not result.untreated.has(id) }
  }

  claim -1 <= result.treated.size - result.untreated.size <= 1

  // Nothing but its pair's coin decides where a case goes.
  claim every i, id in cases {
    if heads[i / 2] == (i % 2 == 0) { result.treated.has(id) } else { result.untreated.has(id) }
  }

  var groups = Groups {}
  for i, id in cases {
    // The groups are level again after each whole pair.
    invariant groups.treated.size - groups.untreated.size
      == (if i % 2 == 0 { 0 } else if heads[i / 2] { 1 } else { -1 })

    is_first_of_pair = i % 2 == 0
    if heads[i / 2] == is_first_of_pair {
      groups.treated.push(id)
    } else {
      groups.untreated.push(id)
    }
  }

  groups
}

// The same `seed` and `run` always give the same coins, and each run has its own.
pub fn toss_coins(count: Size, seed: Int, run: Int) -> List<Bool> {
  claim result.size == count

  var rng = random.stream(seed, run)
  List.filled_by(count, _ => rng.below(2) == 0)
}

// Choosing the worst cases. This file knows nothing of rounds. It's given one number for each
// person, so it has no outcome to look at.

// `badness` is higher for a worse case, and `ticket` is a raffle number that can settle a tie.
pub data Candidate { key id: Size, badness: Int, ticket: Int }

// What to do when people with the same score don't all fit on the stage.
pub table TieRule | label: Str {
  raffle          | "Raffle"
  all_up          | "All go up"
  all_down        | "None go up"
}

// `stage` is in order, with the worst case first. `tied` has everyone who shares the score at which
// the seats ran out, and is empty if they ran out between two scores.
pub data Selection { stage: List<Candidate>, rest: List<Candidate>, tied: List<Candidate> }

pub fn pick_worst(candidates: [Candidate], seats: Size, rule: TieRule) -> Selection {
  require seats <= candidates.size

  // Everyone is in exactly one place, and nobody is passed over for a milder case.
  claim is_permutation(result.stage + result.rest, candidates)
  claim every up in result.stage {
    every down in result.rest { up.badness >= down.badness }
  }

  claim every i in 1..result.stage.size { result.stage[i - 1].badness >= result.stage[i].badness }

  // Only the raffle can part two equal cases, and then both are named in the tie.
  claim every up in result.stage {
    every down in result.rest {
      if up.badness == down.badness {
        rule == :raffle
          and up.ticket <= down.ticket
          and result.tied.has(up)
          and result.tied.has(down)
      }
    }
  }

  claim every a in result.tied {
    every b in result.tied { a.badness == b.badness }
  }

  // Under every rule, a tie lists everyone on its score, once each.
  claim every one in result.tied {
    every other in candidates { result.tied.has(other) == (other.badness == one.badness) }
  }

  claim every one in result.tied { candidates.has(one) }
  claim if candidates.all_distinct(it => it.id) { result.tied.all_distinct(it => it.id) }

  // A tie that's kept together is on the side that the class chose, and really didn't fit.
  claim if rule == :all_up { result.tied.all(it => result.stage.has(it)) }
  claim if rule == :all_down { result.tied.all(it => result.rest.has(it)) }
  claim if rule != :raffle and not result.tied.is_empty() { result.stage.size != seats }
  claim if rule == :raffle and not result.tied.is_empty() {
    result.tied.has(result.stage[seats - 1]) and result.tied.has(result.rest[0])
  }

  // The seats are filled exactly, unless a tie that's reported is kept together.
  claim if rule == :raffle or result.tied.is_empty() { result.stage.size == seats }
  claim if rule == :all_up { result.stage.size >= seats }
  claim if rule == :all_down { result.stage.size <= seats }
  claim every i in seats..result.stage.size { result.tied.has(result.stage[i]) }
  claim every i in 0..seats - result.stage.size { result.tied.has(result.rest[i]) }

  line = worst_first(candidates)
  (from, to) = tie_around(line, seats)
  cut = match rule {
    :raffle => seats
    :all_up => to
    :all_down => from
  }

  Selection { stage: line[..cut], rest: line[cut..], tied: line[from..to] }
}

fn worst_first(candidates: [Candidate]) -> List<Candidate> {
  candidates.sorted_by(it => (-it.badness, it.ticket))
}

// Returns the run of equal cases that a cut after `seats` would break, which may be empty.
fn tie_around(line: [Candidate], seats: Size) -> (Size, Size) {
  require seats <= line.size
  claim result.0 <= seats <= result.1 <= line.size
  claim every i in result.0..result.1 { line[i].badness == line[seats].badness }
  claim result.0 == result.1 or result.0 < seats < result.1
  claim is_clean_cut(line, result.0) and is_clean_cut(line, result.1)

  if seats == 0 or seats == line.size { return (seats, seats) }
  badness = line[seats].badness
  if line[seats - 1].badness != badness { return (seats, seats) }

  var from = seats, to = seats
  while from > 0 and line[from - 1].badness == badness { from -= 1 }
  while to < line.size and line[to].badness == badness { to += 1 }
  (from, to)
}

spec fn is_clean_cut(line: [Candidate], at: Int) -> Bool {
  if 0 < at < line.size { line[at - 1].badness != line[at].badness } else { true }
}

pub fn ids(candidates: [Candidate]) -> List<Size> { candidates.map(it => it.id) }

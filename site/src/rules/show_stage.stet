// Who is on the stage, and what's proved of how they're picked.
part of show

pub fn Show.selection(self) -> Selection { @selection_by(@first()) }

// Who would be on the stage if `first` were treated as the first round.
pub fn Show.selection_by(self, first: Round) -> Selection {
  candidates = hand_out_tickets(@crowd.scores(first), @crowd.worst, @seed)
  selection.pick_worst(candidates, @seats, @tie_rule)
}

// Everyone's raffle ticket, for other files' claims.
pub spec fn Show.tickets(self) -> List<Int> { shuffled_tickets(@crowd.people.size, @seed) }

// A person's ticket is the same in either direction of time.
fn hand_out_tickets(scores: [Score], worst: End, seed: Int) -> List<Candidate> {
  claim result.size == scores.size
  claim every id, candidate in result {
    candidate.id == id
      and candidate.badness == (if worst == :high { scores[id].units } else { -scores[id].units })
  }

  claim result.all_distinct(it => it.ticket)

  tickets = shuffled_tickets(scores.size, seed)
  List.filled_by(scores.size, id => Candidate {
    id,
    badness: worst.badness(scores[id]).units,
    ticket: tickets[id],
  })
}

fn shuffled_tickets(count: Size, seed: Int) -> List<Int> {
  claim result.size == count and result.all_distinct(it => it)
  claim every ticket in result { 1 <= ticket <= count }

  var tickets = List<Int>.filled_by(count, i => i + 1), rng = random.new(seed)
  rng.shuffle(edit tickets)
  tickets
}

// A person's score in the round that's treated as first. It shares no helper with the code.
spec fn first_score(show: Show, id: Size) -> Score {
  require id < show.crowd.people.size

  person = show.crowd.people[id]
  if show.scene == :backward(true) { person.later } else { person.earlier }
}

// Nobody is left in the crowd while someone with a better first score is on the stage.
pub proof fn nobody_is_passed_over(show: Show) {
  spec scores =
    show.crowd.people.map(it => if show.scene == :backward(true) { it.later } else { it.earlier })
  claim every up in show.selection().stage {
    every down in show.selection().rest {
      if show.crowd.worst == :high {
        scores[up.id] >= scores[down.id]
      } else {
        scores[up.id] <= scores[down.id]
      }
    }
  }
}

// Everyone is considered, and two people with the same score are parted only by a tie that names
// them.
pub proof fn ties_are_open(show: Show) {
  spec picked = show.selection()
  spec scores = show.crowd.scores(show.first())
  claim picked.stage.size + picked.rest.size == show.crowd.people.size
  claim if show.tie_rule == :raffle or picked.tied.is_empty() { picked.stage.size == show.seats }
  claim every up in picked.stage {
    every down in picked.rest {
      if scores[up.id] == scores[down.id] {
        show.tie_rule == :raffle and picked.tied.has(up) and picked.tied.has(down)
      }
    }
  }
}

// Each person is on the stage or in the crowd, once, with a ticket that nobody else has. It's the
// same ticket in either direction of time.
pub proof fn everyone_has_their_own_ticket(show: Show) {
  spec everyone = show.selection().stage + show.selection().rest
  spec size = show.crowd.people.size
  claim everyone.size == size
  claim every person in everyone { person.id < size and 1 <= person.ticket <= size }
  claim everyone.all_distinct(it => it.id)
  claim everyone.all_distinct(it => it.ticket)
  claim every person in everyone {
    person.ticket == shuffled_tickets(size, show.seed)[person.id]
  }
}

// Nobody loses a seat to an equal case for their place in the list, but only to a lower ticket.
pub proof fn only_a_lower_ticket_wins(show: Show) {
  claim every up in show.selection().stage {
    every down in show.selection().rest {
      if first_score(show, up.id) == first_score(show, down.id) { up.ticket < down.ticket }
    }
  }
}

// Whether it's raffled or kept together, a tie lists just the people on its score, once each.
pub proof fn a_tie_lists_everyone_on_its_score(show: Show) {
  spec picked = show.selection()
  claim picked.tied.all_distinct(it => it.id)
  claim every one in picked.tied {
    every other in picked.stage + picked.rest {
      picked.tied.has(other) == (first_score(show, other.id) == first_score(show, one.id))
    }
  }
}

proof fn nobody_has_two_seats(show: Show) {
  claim selection.ids(show.selection().stage).all_distinct(id => id)

  everyone_has_their_own_ticket(show)
}

// The stage is in order of first score, so neighbors on it are similar cases.
pub proof fn the_stage_is_in_order(show: Show) {
  spec stage = show.selection().stage
  claim every i in 1..stage.size {
    (ahead, behind) = (first_score(show, stage[i - 1].id), first_score(show, stage[i].id))
    if show.crowd.worst == :high { ahead >= behind } else { ahead <= behind }
  }
}

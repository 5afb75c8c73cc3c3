// What Tent.play's claims say, and what's proved of several steps together.
part of tent

// Every step is taken, but for a bottle's toss with loaded scores or too few on the stage. One that
// was taken back is only shown again.
spec fn takes_the_step(was: Tent, step: Step, now: Tent) -> Bool {
  can_try_a_bottle = was.source is not :loaded(_) and was.show.selection().stage.size >= 2
  if step == :toss_coins and was.show.act() == :bottle and not can_try_a_bottle {
    identical(now.show, was.show)
  } else if step == :toss_coins
      and was.show.scene == :bottle(:waiting)
      and was.scoreboard.last()?.ending == :on_trial {
    (now.show.latest_toss_id, now.show.record, now.show.tickets())
        == (was.show.latest_toss_id, was.show.record, was.show.tickets())
      and now.show.place()
        == Place { ..was.show.place(), scene: :bottle(:tossed), toss_id: now.show.latest_toss_id }
  } else {
    identical(now.show, was.show.after(step))
  }
}

// Each bottle goes on the scoreboard as it's tossed.
spec fn lists_each_bottle(was: Tent, now: Tent) -> Bool {
  tossed = if now.show.act() == :bottle {
    now.show.latest_toss_id - was.show.latest_toss_id
  } else {
    0
  }

  now.scoreboard.size == was.scoreboard.size + tossed
}

// None leaves, and nothing shown there changes.
spec fn keeps_every_entry(was: Tent, now: Tent) -> Bool {
  every i, entry in was.scoreboard { now.scoreboard.get(i) is some(kept) and kept.keeps(entry) }
}

// Each fact is entered as the class learns it, just as they're told it. If they run the splits
// again, the_count_stands says that they're told the same.
spec fn enters_what_is_shown(was: Tent, now: Tent) -> Bool {
  if now.show.scene != was.show.scene and now.scoreboard.last() is some(entry) {
    match now.show.scene {
      :bottle(:tossed) => entry == Entry { people: now.seen().selection().stage.size }
      :bottle(:opened) => entry.gap == results.of_trial(now.seen())?.advantage
      :bottle(:repeated) => entry.as_far_ahead
        == (was.scoreboard.last()?.as_far_ahead else results.count_as_far_ahead(now.seen()))
      :label(call) => now.revealed() is some(held) and entry.ending == :read(call, held.contents)
      else => true
    }
  }
}

// A change of seats, of the rule for ties or of the act calls a bottle off. Nothing else does.
spec fn calls_off_just_for_another_stage(was: Tent, now: Tent) -> Bool {
  if was.scoreboard.last()?.ending == :on_trial {
    is_changed = (now.show.seats, now.show.tie_rule, now.show.act())
      != (was.show.seats, was.show.tie_rule, was.show.act())
    (now.scoreboard.last()?.ending == :called_off) == is_changed
  }
}

// A press that changes nothing isn't a step, and Back stops at a bottle's opening and its call. Any
// other step leaves its place on the trail.
spec fn leaves_a_way_back(was: Tent, step: Step, now: Tent) -> Bool {
  place = was.show.place()
  if now.show.place() == place {
    now.trail == was.trail
  } else if was.show.act() == :bottle and step is :open_envelope | :call(_) {
    not now.can_go_back()
  } else if was.trail.last_step == :ended or step is not :set_seats(_) {
    if is_between_toss_and_call(was.show.scene) and now.scoreboard.last()?.ending == :called_off {
      now.trail.places.last() == Place { ..place, scene: :bottle(:waiting), toss_id: 0 }
    } else {
      now.trail.places == was.trail.places + [place]
    }
  }
}

// These three are in a form that claims can call.
fn Tent.after(self, step: Step) -> Tent {
  var next = self
  next.play(step)
  next
}

fn Tent.after_seats(self, row: [Size]) -> Tent {
  claim @trail.last_step != :ended or is_in_a_row_from(self, result)

  var next = self
  for seats in row {
    invariant @trail.last_step != :ended or is_in_a_row_from(self, next)

    next.play(:set_seats(seats))
  }

  next
}

fn Tent.after_back(self) -> Tent {
  var next = self
  next.go_back()
  next
}

// Since `start`, only the seats have been changed. Either that has left no trace, or it's one step.
spec fn is_in_a_row_from(start: Tent, tent: Tent) -> Bool {
  was = start.show.place()
  is_untouched = tent.scoreboard == start.scoreboard
  identical(tent.show.crowd, start.show.crowd)
    and tent.show.tickets() == start.show.tickets()
    and if tent.trail.last_step == :ended {
      is_untouched and tent.show.place() == was and tent.trail.places == start.trail.places
    } else if tent.trail.last_step == :seating(has_called_off: true) {
      not is_untouched
        and tent.scoreboard.last()?.ending != :on_trial
        and tent.trail.places.last() is some(place)
        and place.staging() == was.staging()
        and was.scene.act() == :bottle
    } else {
      is_untouched
        and tent.scoreboard.last()?.ending != :on_trial
        and tent.show.place() != was
        and tent.trail.places == start.trail.places + [was]
    }
}

// Back undoes any one step but a bottle's opening and its call. A further change of seats is part
// of the step before it.
pub proof fn back_takes_back_a_step(tent: Tent, step: Step) {
  require tent.trail.last_step == :ended or step is not :set_seats(_)
  require not (tent.show.act() == :bottle and step is :open_envelope | :call(_))

  claim if tent.after(step) returns next {
    if next.show.place() != tent.show.place() and next.after_back() returns back {
      (was, now) = (tent.show, back.show)
      (now.act(), now.seats, now.tie_rule, now.cure)
          == (was.act(), was.seats, was.tie_rule, was.cure)
        and if is_between_toss_and_call(was.scene)
            and next.scoreboard.last()?.ending == :called_off {
              now.scene == :bottle(:waiting)
            } else {
              now.place() == was.place() and back.trail.places == tent.trail.places
            }
    }
  }

  // The stage has just the people that it had, with the same tickets.
  claim if tent.after(step) returns next {
    if next.show.place() != tent.show.place() and next.after_back() returns back {
      back.show.selection() == tent.show.selection()
    }
  }
}

// A row of changes of seats, however long, either leaves no trace or is a step. Back then brings
// back the act and the people that were on the stage before it.
pub proof fn back_takes_back_a_row(tent: Tent, row: [Size]) {
  require tent.trail.last_step == :ended

  claim if tent.after_seats(row) returns next {
    if next.show.place() == tent.show.place() and next.scoreboard == tent.scoreboard {
      next.trail.places == tent.trail.places
    } else if next.after_back() returns back {
      next.can_go_back()
        and back.show.place().staging() == tent.show.place().staging()
        and back.show.selection() == tent.show.selection()
    }
  }
}

// Taking back a bottle's splits and running them again gives the count that's on the scoreboard.
pub proof fn the_count_stands(source: Source, a: Show, b: Show) {
  require a.scene is :bottle(:opened | :repeated), b.scene is :bottle(:opened | :repeated)
  require show.are_alike(a, b)

  claim if results.count_as_far_ahead(source.seen(a)) returns in_a {
    if results.count_as_far_ahead(source.seen(b)) returns in_b { in_a == in_b }
  }

  prove identical(source.bottle(a), source.bottle(b))

  if source.bottle(a) is some(held) { bottle.an_open_day_stays_put(held, a, b) }
  results.the_count_follows_the_toss(source.seen(a), source.seen(b))
}

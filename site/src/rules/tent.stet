// The show that's on, where its scores came from, and every way in which the page can change it.
import ./bottle { Bottle }
import ./crowd { Crowd }
import ./invent { Percent, Recipe }
import ./results
import ./scoreboard { Entry }
import ./show { Place, Scene, Show, Step, the_rest_is_seen_truly }
import ./trail { Trail }

pub type Source = invented(Recipe) | loaded(Crowd)

fn Source.crowd(self) -> Crowd {
  match self {
    :invented(recipe) => invent.invent(recipe)
    :loaded(people) => people
  }
}

// The bottle that goes with the toss that's on. Only an invented crowd has one, in act VI.
fn Source.bottle(self, show: Show) -> Bottle? {
  claim (result is none) == (show.act() != :bottle or self is :loaded(_))

  :invented(recipe) = self else return none
  if show.act() == :bottle { bottle.fill(show.crowd, recipe, show.coins) } else { none }
}

fn Source.seen(self, show: Show) -> Show {
  claim result.scene == show.scene and result.selection() == show.selection()

  proof the_rest_is_seen_truly(show)
  held = @bottle(show) else return show.as_seen()
  proof bottle.a_bottle_picks_nobody(held, show, 0)
  held.seen_in(show)
}

fn Source.revealed(self, show: Show) -> Bottle? {
  if show.scene is :label(_) { @bottle(show) } else { none }
}

// The source and the show are private, so `seen` and `revealed` are the page's only ways to a
// score.
pub type Tent {
  source: Source,
  show: Show,
  trail: Trail = Trail(),
  pub readonly scoreboard: List<Entry> = [],
}
  // Whatever has happened since, the scores are just those that were loaded or invented.
  claim if @source is :loaded(people) { identical(@show.crowd, people) }
  claim if @source is :invented(recipe) { identical(@show.crowd, invent.invent(recipe)) }
  // No bottle is ever tried on real people.
  claim if @source is :loaded(_) { @scoreboard.is_empty() and @show.scene is not :label(_) }
  // A bottle is on trial from its toss to its call, even if Back has gone to a scene before that
  // toss. Its entry has only what the class has seen.
  claim every i, entry in @scoreboard { entry.ending != :on_trial or i == @scoreboard.size - 1 }
  claim if is_between_toss_and_call(@show.scene) {
    @scoreboard.last()?.ending == :on_trial and @show.coins == @show.tosses
  }
  claim if @scoreboard.last() is some(entry) and entry.ending == :on_trial {
    @show.act() == :bottle
      and entry.people == @show.selection().stage.size
      and (@show.scene is :bottle(:opened | :repeated) or entry == Entry { people: entry.people })
  }
  // Back has nowhere to go that would break those rules.
  claim every place in @trail.places {
    @show.can_return_to(place)
      and trail.is_way_back(@show.place(), place)
      and (place.scene is not :label(_) or @source is :invented(_))
  }

// A bottle is on trial in all of these scenes, and may be in others too.
spec fn is_between_toss_and_call(scene: Scene) -> Bool {
  scene is :bottle(:tossed | :opened | :repeated)
}

pub fn Tent.new(take source: Source, seed: Int) -> Tent {
  claim identical(result.source, source)
  claim identical(result.show, Show(result.show.crowd, seed))
  claim result.scoreboard.is_empty() and not result.can_go_back()

  Tent { show: Show(source.crowd(), seed), source }
}

// These two are for other files' claims. The scores include a round that's sealed.
pub spec fn Tent.scores(self) -> Crowd { @show.crowd }
pub spec fn Tent.is_loaded(self) -> Bool { @source is :loaded(_) }

pub fn Tent.seen(self) -> Show {
  claim if @show.act() != :bottle or @is_loaded() { identical(result, @show.as_seen()) }
  claim if @source.bottle(@show) is some(held) { identical(result, held.seen_in(@show)) }

  @source.seen(@show)
}

// The page is given the bottle itself only once the class has made its call.
pub fn Tent.revealed(self) -> Bottle? {
  claim (result is none) == (@show.scene is not :label(_))
  claim result is none or result == @source.bottle(@show)

  @source.revealed(@show)
}

// Returns none if a teacher loaded the crowd. The rest of the recipe is private, since its seed
// would give away a sealed round.
pub fn Tent.luck(self) -> Percent? {
  if @source is :invented(recipe) { recipe.luck } else { none }
}

pub fn Tent.play(edit self, step: Step) {
  claim identical(@source, old @source) and identical(@show.crowd, old @show.crowd)

  // Every step is taken, but for a bottle's toss with loaded scores or too few on the stage. One
  // that was taken back is only shown again.
  spec can_try_a_bottle =
    not (old @source is :loaded(_)) and (old @show).selection().stage.size >= 2
  claim if step == :toss_coins and (old @show).act() == :bottle and not can_try_a_bottle {
    identical(@show, old @show)
  } else if step == :toss_coins
      and old @show.scene == :bottle(:waiting)
      and old @scoreboard.last()?.ending == :on_trial {
    (@show.tosses, @show.record, @show.tickets())
        == old (@show.tosses, @show.record, @show.tickets())
      and @show.place()
        == Place { ..(old @show).place(), scene: :bottle(:tossed), coins: @show.tosses }
  } else {
    identical(@show, (old @show).after(step))
  }

  // Each bottle goes on the scoreboard as it's tossed. None leaves, and nothing shown there
  // changes.
  claim @scoreboard.size
    == old @scoreboard.size
      + (if @show.act() == :bottle { @show.tosses - old @show.tosses } else { 0 })
  claim every i, entry in old @scoreboard { @scoreboard[i].keeps(entry) }

  // Each fact is entered as the class learns it, just as they're told it. If they run the splits
  // again, the_count_stands says that they're told the same.
  claim if @show.scene != old @show.scene and @scoreboard.last() is some(entry) {
    match @show.scene {
      :bottle(:tossed) => entry == Entry { people: @seen().selection().stage.size }
      :bottle(:opened) => entry.gap == results.of_trial(@seen())?.advantage
      :bottle(:repeated) => entry.as_far_ahead
        == (old @scoreboard.last()?.as_far_ahead else results.count_as_far_ahead(@seen()))
      :label(call) => @revealed() is some(held) and entry.ending == :read(call, held.contents)
      else => true
    }
  }

  // A change of seats, of the rule for ties or of the act calls a bottle off. Nothing else does.
  claim if old @scoreboard.last()?.ending == :on_trial {
    is_changed =
      (@show.seats, @show.tie_rule, @show.act()) != old (@show.seats, @show.tie_rule, @show.act())
    (@scoreboard.last()?.ending == :called_off) == is_changed
  }

  // A press that changes nothing isn't a step, and Back stops at a bottle's opening and its call.
  // Any other step leaves its place on the trail.
  claim if @show.place() == (old @show).place() {
    @trail == old @trail
  } else if (old @show).act() == :bottle and step is :open_envelope | :call(_) {
    not @can_go_back()
  } else if old @trail.last_step == :ended or step is not :set_seats(_) {
    if is_between_toss_and_call(old @show.scene) and @scoreboard.last()?.ending == :called_off {
      @trail.places.last() == Place { ..(old @show).place(), scene: :bottle(:waiting), coins: 0 }
    } else {
      @trail.places == old @trail.places + [(old @show).place()]
    }
  }

  if @refuses(step) { return }
  was = @show.place()
  if step == :toss_coins
      and was.scene == :bottle(:waiting)
      and @scoreboard.last()?.ending == :on_trial {
    // This bottle's toss was taken back. It gets only one, so the class sees that again.
    @show.return_to(Place { ..was, scene: :bottle(:tossed), coins: @show.tosses })
  } else {
    @show.apply(step)
  }

  now = @show.place()
  spec entries = @scoreboard
  prove if now.staging() == was.staging() and @show.act() == :bottle {
    @show.selection() == (old @show).selection()
  }

  prove (@show.act() == :bottle and @show.tosses != old @show.tosses)
    == (now.scene == :bottle(:tossed) and entries.last()?.ending != :on_trial)
  prove if @show.tosses != old @show.tosses {
    @show.tosses == old @show.tosses + 1 and now.staging() == was.staging()
  }

  // A bottle's trial is entered only by its toss, and never along with a change of stage.
  prove if is_between_toss_and_call(now.scene) {
    now.staging() == was.staging()
      and (entries.last()?.ending == :on_trial
        or (was.scene, now.scene) is (:bottle(:waiting), :bottle(:tossed)))
  }

  calls_off = scoreboard.call_off_if_restaged(edit @scoreboard, was, now)
  @trail.note(step, was, now, calls_off)
  if now.scene != was.scene and now.scene is :bottle(:tossed | :opened | :repeated) | :label(_) {
    prove if now.scene == :bottle(:opened) {
      was.scene == :bottle(:tossed)
        and entries.last()?.ending == :on_trial
        and entries.last()?.gap is none
    }

    prove if now.scene == :bottle(:repeated) {
      was.scene == :bottle(:opened) and entries.last()?.ending == :on_trial
    }

    scoreboard.follow(edit @scoreboard, @source.seen(@show), @source.revealed(@show)?.contents)
  }
}

pub fn Tent.can_go_back(self) -> Bool { not @trail.places.is_empty() }

// Takes back the last step, if there's one that can be.
pub fn Tent.go_back(edit self) {
  claim identical(@source, old @source) and identical(@show.crowd, old @show.crowd)
  claim @show.tickets() == (old @show).tickets()

  // The show stands just where it did before the last step.
  claim if (old @trail).places.last() is some(place) {
    @show.place() == place and @trail.places + [place] == (old @trail).places
  } else {
    identical(@show, old @show)
  }

  // Nothing leaves the record or the scoreboard, and nothing shown there changes.
  claim @show.record == old @show.record and @show.tosses == old @show.tosses
  claim @scoreboard.size == old @scoreboard.size
  claim every i, entry in old @scoreboard { @scoreboard[i].keeps(entry) }

  // As with any step, a change of seats, of the rule for ties or of the act calls a bottle off.
  claim if old @scoreboard.last()?.ending == :on_trial
      and (@show.seats, @show.tie_rule, @show.act())
        != old (@show.seats, @show.tie_rule, @show.act()) {
    @scoreboard.last()?.ending == :called_off
  } else {
    @scoreboard == old @scoreboard
  }

  place = @trail.pop() else return
  _ = scoreboard.call_off_if_restaged(edit @scoreboard, @show.place(), place)
  @show.return_to(place)
}

// Back won't reach past this point.
pub fn Tent.forget_steps(edit self) { @trail = Trail() }

// A bottle's trial needs a day that can be invented, and someone for each group.
fn Tent.refuses(self, step: Step) -> Bool {
  step == :toss_coins
    and @show.act() == :bottle
    and (@source is :loaded(_) or @show.selection().stage.size < 2)
}

// Starts the show again, but keeps the class's favorite cure.
pub fn Tent.restart(edit self, take source: Source, seed: Int) {
  claim identical(@source, source)
  claim identical(@show, Show(@show.crowd, seed).after(:choose(old @show.cure)))
  claim @scoreboard.is_empty() and not @can_go_back()

  cure = @show.cure
  self = Tent(source, seed)
  @play(:choose(cure))
  @forget_steps()
}

// Invents both rounds again, for the same people, unless the luck is as it was.
pub fn Tent.set_luck(edit self, luck: Percent) {
  // A teacher's own scores are never touched.
  claim if old @source is :loaded(_) { identical(self, old self) }
  claim if old @source is :invented(recipe) { @source == :invented(Recipe { ..recipe, luck }) }
  claim if @source == old @source {
    identical(self, old self)
  } else {
    identical(@show, (old @show).with_crowd(@show.crowd))
      and @scoreboard.is_empty()
      and not @can_go_back()
  }

  :invented(recipe) = @source else return
  if luck == recipe.luck { return }
  source = Source.invented(Recipe { ..recipe, luck })
  self = Tent { show: @show.with_crowd(source.crowd()), source }
}

// These three are in a form that claims can call.
fn Tent.after(self, step: Step) -> Tent {
  var next = self
  next.play(step)
  next
}

fn Tent.after_seats(self, row: [Size]) -> Tent {
  claim @trail.last_step != :ended or is_in_a_row_from(self, result)

  var next = self
  for seats in row {
    invariant @trail.last_step != :ended or is_in_a_row_from(self, next)

    next.play(:set_seats(seats))
  }

  next
}

fn Tent.after_back(self) -> Tent {
  var next = self
  next.go_back()
  next
}

// Since `start`, only the seats have been changed. Either that has left no trace, or it's one step.
spec fn is_in_a_row_from(start: Tent, tent: Tent) -> Bool {
  was = start.show.place()
  is_untouched = tent.scoreboard == start.scoreboard
  identical(tent.show.crowd, start.show.crowd)
    and tent.show.tickets() == start.show.tickets()
    and if tent.trail.last_step == :ended {
      is_untouched and tent.show.place() == was and tent.trail.places == start.trail.places
    } else if tent.trail.last_step == :seating(has_called_off: true) {
      not is_untouched
        and tent.scoreboard.last()?.ending != :on_trial
        and tent.trail.places.last() is some(place)
        and place.staging() == was.staging()
        and was.scene.act() == :bottle
    } else {
      is_untouched
        and tent.scoreboard.last()?.ending != :on_trial
        and tent.show.place() != was
        and tent.trail.places == start.trail.places + [was]
    }
}

// Back undoes any one step but a bottle's opening and its call. A further change of seats is part
// of the step before it.
pub proof fn back_takes_back_a_step(tent: Tent, step: Step) {
  require tent.trail.last_step == :ended or step is not :set_seats(_)
  require not (tent.show.act() == :bottle and step is :open_envelope | :call(_))

  claim if tent.after(step) returns next {
    if next.show.place() != tent.show.place() and next.after_back() returns back {
      (was, now) = (tent.show, back.show)
      (now.act(), now.seats, now.tie_rule, now.cure)
          == (was.act(), was.seats, was.tie_rule, was.cure)
        and if is_between_toss_and_call(was.scene)
            and next.scoreboard.last()?.ending == :called_off {
              now.scene == :bottle(:waiting)
            } else {
              now.place() == was.place() and back.trail.places == tent.trail.places
            }
    }
  }

  // The stage has just the people that it had, with the same tickets.
  claim if tent.after(step) returns next {
    if next.show.place() != tent.show.place() and next.after_back() returns back {
      back.show.selection() == tent.show.selection()
    }
  }
}

// A row of changes of seats, however long, either leaves no trace or is a step. Back then brings
// back the act and the people that were on the stage before it.
pub proof fn back_takes_back_a_row(tent: Tent, row: [Size]) {
  require tent.trail.last_step == :ended

  claim if tent.after_seats(row) returns next {
    if next.show.place() == tent.show.place() and next.scoreboard == tent.scoreboard {
      next.trail.places == tent.trail.places
    } else if next.after_back() returns back {
      next.can_go_back()
        and back.show.place().staging() == tent.show.place().staging()
        and back.show.selection() == tent.show.selection()
    }
  }
}

// Taking back a bottle's splits and running them again gives the count that's on the scoreboard.
pub proof fn the_count_stands(source: Source, a: Show, b: Show) {
  require a.scene is :bottle(:opened | :repeated), b.scene is :bottle(:opened | :repeated)
  require show.are_alike(a, b)

  claim if results.count_as_far_ahead(source.seen(a)) returns in_a {
    if results.count_as_far_ahead(source.seen(b)) returns in_b { in_a == in_b }
  }

  prove identical(source.bottle(a), source.bottle(b))

  if source.bottle(a) is some(held) { bottle.an_open_day_stays_put(held, a, b) }
  results.the_count_follows_the_toss(source.seen(a), source.seen(b))
}

// The show that's on, where its scores came from, and every way in which the page can change it.
import ./bottle { Bottle }
import ./crowd { Crowd }
import ./invent { Percent, Recipe }
import ./results
import ./scene { Act, Scene }
import ./scoreboard { Entry }
import ./show { Place, Show, Step, the_rest_is_seen_truly }
import ./trail { Trail }

part tent_proofs

pub type Source = invented(Recipe) | loaded(Crowd)

fn Source.crowd(self) -> Crowd {
  match self {
    :invented(recipe) => invent.invent(recipe)
    :loaded(people) => people
  }
}

// The bottle that goes with the toss that's on. Only an invented crowd has one, in act VI.
fn Source.bottle(self, show: Show) -> Bottle? {
  claim (result is none) == (show.act() != :bottle or self is :loaded(_))

  :invented(recipe) = self else return none
  if show.act() == :bottle { bottle.fill(show.crowd, recipe, show.toss_id) } else { none }
}

fn Source.seen(self, show: Show) -> Show {
  claim result.scene == show.scene and result.selection() == show.selection()

  proof the_rest_is_seen_truly(show)
  held = @bottle(show) else return show.as_seen()
  proof bottle.a_bottle_picks_nobody(held, show, 0)
  held.seen_in(show)
}

fn Source.revealed(self, show: Show) -> Bottle? {
  if show.scene is :label(_) { @bottle(show) } else { none }
}

// The source and the show are private, so `seen` and `revealed` are the page's only ways to a
// score.
pub type Tent {
  source: Source,
  show: Show,
  trail: Trail = Trail(),
  pub readonly scoreboard: List<Entry> = [],
}
  // Whatever has happened since, the scores are just those that were loaded or invented.
  claim if @source is :loaded(people) { identical(@show.crowd, people) }
  claim if @source is :invented(recipe) { identical(@show.crowd, invent.invent(recipe)) }
  // No bottle is ever tried on real people.
  claim if @source is :loaded(_) { @scoreboard.is_empty() and @show.scene is not :label(_) }
  // A bottle is on trial from its toss to its call, even if Back has gone to a scene before that
  // toss. Its entry has only what the class has seen.
  claim every i, entry in @scoreboard { entry.ending != :on_trial or i == @scoreboard.size - 1 }
  claim if is_between_toss_and_call(@show.scene) {
    @scoreboard.last()?.ending == :on_trial and @show.toss_id == @show.latest_toss_id
  }
  claim if @scoreboard.last() is some(entry) and entry.ending == :on_trial {
    @show.act() == :bottle
      and entry.people == @show.selection().stage.size
      and (@show.scene is :bottle(:opened | :repeated) or entry == Entry { people: entry.people })
  }
  // Back has nowhere to go that would break those rules.
  claim every place in @trail.places {
    @show.can_return_to(place)
      and trail.is_way_back(@show.place(), place)
      and (place.scene is not :label(_) or @source is :invented(_))
  }

// A bottle is on trial in all of these scenes, and may be in others too.
spec fn is_between_toss_and_call(scene: Scene) -> Bool {
  scene is :bottle(:tossed | :opened | :repeated)
}

pub fn Tent.new(take source: Source, seed: Int) -> Tent {
  claim identical(result.source, source)
  claim identical(result.show, Show(result.show.crowd, seed))
  claim result.scoreboard.is_empty() and not result.can_go_back()

  Tent { show: Show(source.crowd(), seed), source }
}

// These two are for other files' claims. The scores include a round that's sealed.
pub spec fn Tent.scores(self) -> Crowd { @show.crowd }
pub spec fn Tent.is_loaded(self) -> Bool { @source is :loaded(_) }

pub fn Tent.seen(self) -> Show {
  claim if @show.act() != :bottle or @is_loaded() { identical(result, @show.as_seen()) }
  claim if @source.bottle(@show) is some(held) { identical(result, held.seen_in(@show)) }

  @source.seen(@show)
}

// The page is given the bottle itself only once the class has made its call.
pub fn Tent.revealed(self) -> Bottle? {
  claim (result is none) == (@show.scene is not :label(_))
  claim result is none or result == @source.bottle(@show)

  @source.revealed(@show)
}

// Returns none if a teacher loaded the crowd. The rest of the recipe is private, since its seed
// would give away a sealed round.
pub fn Tent.luck(self) -> Percent? {
  if @source is :invented(recipe) { recipe.luck } else { none }
}

pub fn Tent.play(edit self, step: Step) {
  claim identical(@source, old @source) and identical(@show.crowd, old @show.crowd)
  claim takes_the_step(old self, step, self)
  claim lists_each_bottle(old self, self)
  claim keeps_every_entry(old self, self)
  claim enters_what_is_shown(old self, self)
  claim calls_off_just_for_another_stage(old self, self)
  claim leaves_a_way_back(old self, step, self)

  if @refuses(step) { return }
  was = @show.place()
  take_step(edit @show, step, scoreboard.has_one_on_trial(@scoreboard))
  now = @show.place()
  calls_off = scoreboard.call_off_if_restaged(edit @scoreboard, was, now)
  @trail.note(step, was, now, calls_off)
  if now.scene != was.scene and now.scene is :bottle(:tossed | :opened | :repeated) | :label(_) {
    scoreboard.follow(edit @scoreboard, @source.seen(@show), @source.revealed(@show)?.contents)
  }
}

// A bottle's trial needs a day that can be invented, and someone for each group.
fn Tent.refuses(self, step: Step) -> Bool {
  step == :toss_coins
    and @show.act() == :bottle
    and (@source is :loaded(_) or @show.selection().stage.size < 2)
}

// A bottle that's on trial has had its one toss. If Back has taken that back, the class is shown
// the same toss again.
fn take_step(edit show: Show, step: Step, has_bottle_on_trial: Bool) {
  if step == :toss_coins and show.scene == :bottle(:waiting) and has_bottle_on_trial {
    show.return_to(Place { ..show.place(), scene: :bottle(:tossed), toss_id: show.latest_toss_id })
  } else {
    show.apply(step)
  }
}

pub fn Tent.can_go_back(self) -> Bool { not @trail.places.is_empty() }

// Takes back the last step, if there's one that can be.
pub fn Tent.go_back(edit self) {
  claim identical(@source, old @source) and identical(@show.crowd, old @show.crowd)
  claim @show.tickets() == (old @show).tickets()

  // The show stands just where it did before the last step.
  claim if (old @trail).places.last() is some(place) {
    @show.place() == place and @trail.places + [place] == (old @trail).places
  } else {
    identical(@show, old @show)
  }

  // Nothing leaves the record or the scoreboard, and nothing shown there changes.
  claim @show.record == old @show.record and @show.latest_toss_id == old @show.latest_toss_id
  claim @scoreboard.size == old @scoreboard.size
  claim every i, entry in old @scoreboard { @scoreboard[i].keeps(entry) }

  // As with any step, a change of seats, of the rule for ties or of the act calls a bottle off.
  claim if old @scoreboard.last()?.ending == :on_trial
      and (@show.seats, @show.tie_rule, @show.act())
        != old (@show.seats, @show.tie_rule, @show.act()) {
    @scoreboard.last()?.ending == :called_off
  } else {
    @scoreboard == old @scoreboard
  }

  place = @trail.pop() else return
  _ = scoreboard.call_off_if_restaged(edit @scoreboard, @show.place(), place)
  @show.return_to(place)
}

// Starts the show again, but keeps the class's favorite cure.
pub fn Tent.restart(edit self, take source: Source, seed: Int) {
  claim identical(@source, source)
  claim identical(@show, Show(@show.crowd, seed).after(:choose(old @show.cure)))
  claim @scoreboard.is_empty() and not @can_go_back()

  cure = @show.cure
  self = Tent(source, seed)
  @play(:choose(cure))
  @trail = Trail()
}

// Starts the show again in a later act, with the usual seats or `min_seats`, whichever is more.
// It's all one press, so Back can't take back the steps that set the scene.
pub fn Tent.restart_in(edit self, act: Act, take source: Source, seed: Int, min_seats: Size) {
  claim identical(@source, source) and @show.act() == act
  claim @scoreboard.is_empty() and not @can_go_back()

  @restart(source, seed)
  @play(:set_seats(max(min_seats, @show.suggested_seats())))
  @play(:go_to(act))
  @trail = Trail()
}

// Invents both rounds again, for the same people, unless the luck is as it was.
pub fn Tent.set_luck(edit self, luck: Percent) {
  // A teacher's own scores are never touched.
  claim if old @source is :loaded(_) { identical(self, old self) }
  claim if old @source is :invented(recipe) { @source == :invented(Recipe { ..recipe, luck }) }
  claim if @source == old @source {
    identical(self, old self)
  } else {
    identical(@show, (old @show).with_crowd(@show.crowd))
      and @scoreboard.is_empty()
      and not @can_go_back()
  }

  :invented(recipe) = @source else return
  if luck == recipe.luck { return }
  source = Source.invented(Recipe { ..recipe, luck })
  self = Tent { show: @show.with_crowd(source.crowd()), source }
}

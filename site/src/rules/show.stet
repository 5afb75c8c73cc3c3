// The whole show as one value, and every step that a class can take in it.
import random
import ./crowd { Crowd, End, Person, Round, Score }
import ./cure { Cure }
import ./scene { Act, Call, Scene, TrialPhase, opening }
import ./selection { Candidate, Selection, TieRule }
import ./trial { Groups }

part show_envelope, show_groups, show_stage

pub type Step =
  | set_seats(Size)
  | hook_the_worst
  | settle_ties(TieRule)
  | choose(Cure)
  | go_to(Act)
  | award_cure
  | reverse_time
  | toss_coins
  | open_envelope
  | repeat_trial
  | call(Call)
  | next_bottle

// One of the class's own tosses. It has what's needed to split the stage in the same way again, and
// no figure from the scores, so it can't give a sealed round away.
pub data Toss { id: Int, seats: Size, tie_rule: TieRule, is_opened: Bool = false }

// Where a show stands, which is all that Back restores. It has no score, no ticket and no record.
// `toss_id` and `number_on_record` are 0 if no toss is on.
pub data Place {
  scene: Scene,
  seats: Size,
  tie_rule: TieRule,
  cure: Cure,
  toss_id: Int = 0,
  number_on_record: Size = 0,
}

// A change to any of these calls off a bottle.
pub fn Place.staging(self) -> (Size, TieRule, Act) { (@seats, @tie_rule, @scene.act()) }

// A show doesn't know what's in a bottle.
pub type Show {
  pub readonly crowd: Crowd,
  pub readonly scene: Scene = :hook,
  pub readonly seats: Size = 0,
  pub readonly tie_rule: TieRule = :raffle,
  pub readonly cure: Cure = :sock,
  // Every toss of act V on these scores.
  pub readonly record: List<Toss> = [],
  // This decides the raffle tickets, and with a toss's id, its coins.
  seed: Int,
  // Ids go on counting when the record starts again, so that old coins don't come back.
  pub readonly latest_toss_id: Int = 0,
  // The toss that's on, which after Back may not be the latest.
  pub readonly toss_id: Int = 0,
  // What the class calls that toss, in act V.
  pub readonly number_on_record: Size = 0,
} where seats <= crowd.people.size
  claim every toss in @record { toss.seats <= @crowd.people.size }
  // Wherever Back has gone, the next toss's coins are still unused.
  claim 0 <= @toss_id <= @latest_toss_id
    and every toss in @record { 0 <= toss.id <= @latest_toss_id }
  // The toss that's on is on the record, and is marked as opened if its envelope is open.
  claim if @scene is :trial(phase) and phase != :waiting {
    has_toss(@record, @number_on_record, @toss_id, @seats, @tie_rule, phase)
  }

spec fn has_toss(
  record: [Toss],
  number: Size,
  id: Int,
  seats: Size,
  tie_rule: TieRule,
  phase: TrialPhase,
) -> Bool {
  toss = record.get(number - 1) else return false
  (toss.id, toss.seats, toss.tie_rule) == (id, seats, tie_rule)
    and (toss.is_opened or phase == :tossed)
}

pub fn Show.new(take crowd: Crowd, seed: Int) -> Show {
  claim result.record.is_empty()

  Show { crowd, seed }
}

// The same show in the same act, about other scores. Nobody has tossed for those yet.
pub fn Show.with_crowd(self, take people: Crowd) -> Show {
  claim result.record.is_empty() and result.latest_toss_id == @latest_toss_id

  scene = if @act().has_coins() { opening(@act()) } else { @scene }
  Show { ..self, scene, record: [], seats: min(@seats, people.people.size), crowd: people }
}

// The show as it stood at one of its tosses, with the envelope open.
pub fn Show.at_toss(self, index: Size) -> Show {
  toss = Toss { ..@record[index], is_opened: true }
  Show {
    crowd: @crowd,
    scene: :trial(:opened),
    seats: toss.seats,
    tie_rule: toss.tie_rule,
    record: [toss],
    seed: @seed,
    latest_toss_id: toss.id,
    toss_id: toss.id,
    number_on_record: 1,
  }
}

pub fn Show.place(self) -> Place {
  place = Place { scene: @scene, seats: @seats, tie_rule: @tie_rule, cure: @cure }
  if @phase() is none | some(:waiting) { return place }
  Place {
    ..place,
    toss_id: @toss_id,
    number_on_record: if @act() == :trial { @number_on_record } else { 0 },
  }
}

// The place has no more seats than there are people, and any toss of act V in it is on the record.
pub spec fn Show.can_return_to(self, place: Place) -> Bool {
  place.seats <= @crowd.people.size
    and 0 <= place.toss_id <= @latest_toss_id
    and match place.scene {
      :trial(phase) if phase != :waiting =>
        has_toss(@record, place.number_on_record, place.toss_id, place.seats, place.tie_rule, phase)
      :bottle(:tossed | :opened | :repeated) | :label(_) => place.number_on_record == 0
      else => (place.toss_id, place.number_on_record) == (0, 0)
    }
}

pub fn Show.return_to(edit self, place: Place) {
  proved require @can_return_to(place)

  claim @place() == place
  claim identical(@crowd, old @crowd)
    and @record == old @record
    and @latest_toss_id == old @latest_toss_id

  Place { scene, seats, tie_rule, cure, toss_id, number_on_record } = place
  self = Show { ..self, scene, seats, tie_rule, cure, toss_id, number_on_record }
}

// The same show, with another day in place of the later round.
pub fn Show.with_later(self, later_name: Str, scores: [Score]) -> Show {
  require scores.size == @crowd.people.size

  people = List.filled_by(scores.size, id => Person { ..@crowd.people[id], later: scores[id] })
  Show { ..self, crowd: Crowd { ..@crowd, people, later_name } }
}

// A step that doesn't belong in this scene does nothing.
pub fn Show.apply(edit self, step: Step) {
  // Nothing that happens in the show alters a score, least of all a cure.
  claim identical(@crowd, old @crowd)

  // Choosing a cure changes nothing else, so it can't move anyone on the stage or between groups.
  claim if step is :choose(cure) { identical(self, Show { ..old self, cure }) }

  // A change of seats or of the rule for ties calls a trial off, and new coins seal the envelope
  // again.
  claim if @act() is :trial | :bottle and (@seats, @tie_rule) != old (@seats, @tie_rule) {
    @scene is :trial(:waiting) | :bottle(:waiting)
  }

  claim @seed == old @seed
  claim if @latest_toss_id != old @latest_toss_id {
    step == :toss_coins and @scene is :trial(:tossed) | :bottle(:tossed)
  }

  claim if step == :toss_coins and old @scene is :trial(_) { @latest_toss_id > old @latest_toss_id }

  // A toss has new coins, even after Back, and no other step changes them.
  claim @toss_id
    == (if @latest_toss_id != old @latest_toss_id { old @latest_toss_id + 1 } else { old @toss_id })

  // A bottle gets one toss.
  claim if old @act() == :bottle {
    (@latest_toss_id > old @latest_toss_id)
      == (step == :toss_coins and old @scene == :bottle(:waiting))
  }

  // The label is reached only by a call, and the call is final.
  claim if @scene is :label(call) {
    @scene == old @scene or (step == :call(call) and old @scene == :bottle(:repeated))
  }

  // Each toss of act V goes on the record, and nothing else does. Once it's there, it can only be
  // opened.
  claim @record.size
    == old @record.size
      + (if @act() == :bottle { 0 } else { @latest_toss_id - old @latest_toss_id })
  claim every i, toss in old @record {
    @record[i] == toss
      or (step == :open_envelope
        and i == @number_on_record - 1
        and @record[i] == Toss { ..toss, is_opened: true })
  }

  claim if @record.size > old @record.size {
    @number_on_record == @record.size and @record.last()?.is_opened == false
  }

  match step {
    :set_seats(seats) => @restage(min(seats, @crowd.people.size), @tie_rule)
    :hook_the_worst => if @scene == :hook { @seats = @suggested_seats() }
    :settle_ties(rule) => @restage(@seats, rule)
    :choose(cure) => @cure = cure
    :go_to(act) => @begin(act)
    :award_cure => if @scene is :cure(_) { @scene = :cure(true) }
    :reverse_time => if @scene is :backward(is_reversed) { @scene = :backward(not is_reversed) }
    :toss_coins => if @scene is :trial(_) | :bottle(:waiting) { @toss_coins() }
    :open_envelope => if @phase() == :tossed { @open_envelope() }
    :repeat_trial => if @phase() == :opened { @scene = @scene.with_phase(:repeated) }
    :call(call) => if @scene == :bottle(:repeated) { @scene = :label(call) }
    :next_bottle => if @scene is :label(_) { @scene = opening(:bottle) }
  }
}

// Changing who is on the stage calls off a trial, so that nobody can tune one whose result they've
// seen.
fn Show.restage(edit self, seats: Size, rule: TieRule) {
  if seats == @seats and rule == @tie_rule { return }
  if @act().has_coins() { @scene = opening(@act()) }
  @seats = seats
  @tie_rule = rule
}

// The record is act V's alone, since a bottle's toss goes on the scoreboard.
fn Show.toss_coins(edit self) {
  @latest_toss_id += 1
  @toss_id = @latest_toss_id
  if @scene is :trial(_) {
    @record.push(Toss { id: @toss_id, seats: @seats, tie_rule: @tie_rule })
    @number_on_record = @record.size
  }

  @scene = @scene.with_phase(:tossed)
}

fn Show.open_envelope(edit self) {
  require @phase() == :tossed

  if @scene is :trial(_) { @record[@number_on_record - 1].is_opened = true }
  @scene = @scene.with_phase(:opened)
}

fn Show.begin(edit self, act: Act) {
  if act == @act() { return }

  // The later acts have nothing to show without patients.
  if @seats == 0 and act != :hook { @seats = @suggested_seats() }
  @scene = opening(act)
}

pub fn Show.suggested_seats(self) -> Size { max(@crowd.people.size / 4, 2) }

pub fn Show.act(self) -> Act { @scene.act() }

pub fn Show.phase(self) -> TrialPhase? { @scene.phase() }

pub fn Show.first(self) -> Round {
  if @scene == :backward(true) { :later } else { :earlier }
}

pub fn Show.second(self) -> Round { @first().other() }

pub fn Show.is_cure_given(self) -> Bool {
  @scene is not (:hook | :cure(false)) and @phase() != :waiting
}

// Two shows have the same scores, tickets, seats and coins, and time runs the same way in both.
pub spec fn are_alike(a: Show, b: Show) -> Bool {
  identical(a.crowd, b.crowd)
    and (a.seed, a.seats, a.tie_rule, a.toss_id) == (b.seed, b.seats, b.tie_rule, b.toss_id)
    and a.first() == b.first()
}

// A step in a form that claims can call.
pub fn Show.after(self, step: Step) -> Show {
  var next = self
  next.apply(step)
  next
}

// The whole show as one value, and every step that a class can take in it.
import random
import ./crowd { Crowd, End, Person, Round, Score }
import ./cure { Cure }
import ./scene { Act, Call, Scene, TrialPhase, opening }
import ./selection { Candidate, Selection, TieRule }
import ./trial { Groups }

pub type Step =
  | set_seats(Size)
  | hook_the_worst
  | settle_ties(TieRule)
  | choose(Cure)
  | go_to(Act)
  | award_cure
  | reverse_time
  | toss_coins
  | open_envelope
  | repeat_trial
  | call(Call)
  | next_bottle

// One of the class's own tosses. It has what's needed to split the stage in the same way again, and
// no figure from the scores, so it can't give a sealed round away.
pub data Toss { id: Int, seats: Size, tie_rule: TieRule, is_opened: Bool = false }

// Where a show stands, which is all that Back restores. It has no score, no ticket and no record.
// `toss_id` and `number_on_record` are 0 if no toss is on.
pub data Place {
  scene: Scene,
  seats: Size,
  tie_rule: TieRule,
  cure: Cure,
  toss_id: Int = 0,
  number_on_record: Size = 0,
}

// A change to any of these calls off a bottle.
pub fn Place.staging(self) -> (Size, TieRule, Act) { (@seats, @tie_rule, @scene.act()) }

// A show doesn't know what's in a bottle.
pub type Show {
  pub readonly crowd: Crowd,
  pub readonly scene: Scene = :hook,
  pub readonly seats: Size = 0,
  pub readonly tie_rule: TieRule = :raffle,
  pub readonly cure: Cure = :sock,
  // Every toss of act V on these scores.
  pub readonly record: List<Toss> = [],
  // This decides the raffle tickets, and with a toss's id, its coins.
  seed: Int,
  // Ids go on counting when the record starts again, so that old coins don't come back.
  pub readonly latest_toss_id: Int = 0,
  // The toss that's on, which after Back may not be the latest.
  pub readonly toss_id: Int = 0,
  // What the class calls that toss, in act V.
  pub readonly number_on_record: Size = 0,
} where seats <= crowd.people.size
  claim every toss in @record { toss.seats <= @crowd.people.size }
  // Wherever Back has gone, the next toss's coins are still unused.
  claim 0 <= @toss_id <= @latest_toss_id
    and every toss in @record { 0 <= toss.id <= @latest_toss_id }
  // The toss that's on is on the record, and is marked as opened if its envelope is open.
  claim if @scene is :trial(phase) and phase != :waiting {
    has_toss(@record, @number_on_record, @toss_id, @seats, @tie_rule, phase)
  }

spec fn has_toss(
  record: [Toss],
  number: Size,
  id: Int,
  seats: Size,
  tie_rule: TieRule,
  phase: TrialPhase,
) -> Bool {
  toss = record.get(number - 1) else return false
  (toss.id, toss.seats, toss.tie_rule) == (id, seats, tie_rule)
    and (toss.is_opened or phase == :tossed)
}

pub fn Show.new(take crowd: Crowd, seed: Int) -> Show {
  claim result.record.is_empty()

  Show { crowd, seed }
}

// The same show in the same act, about other scores. Nobody has tossed for those yet.
pub fn Show.with_crowd(self, take people: Crowd) -> Show {
  claim result.record.is_empty() and result.latest_toss_id == @latest_toss_id

  scene = if @act().has_coins() { opening(@act()) } else { @scene }
  Show { ..self, scene, record: [], seats: min(@seats, people.people.size), crowd: people }
}

// The show as it stood at one of its tosses, with the envelope open.
pub fn Show.at_toss(self, index: Size) -> Show {
  toss = Toss { ..@record[index], is_opened: true }
  Show {
    crowd: @crowd,
    scene: :trial(:opened),
    seats: toss.seats,
    tie_rule: toss.tie_rule,
    record: [toss],
    seed: @seed,
    latest_toss_id: toss.id,
    toss_id: toss.id,
    number_on_record: 1,
  }
}

pub fn Show.place(self) -> Place {
  place = Place { scene: @scene, seats: @seats, tie_rule: @tie_rule, cure: @cure }
  if @phase() is none | some(:waiting) { return place }
  Place {
    ..place,
    toss_id: @toss_id,
    number_on_record: if @act() == :trial { @number_on_record } else { 0 },
  }
}

// The place has no more seats than there are people, and any toss of act V in it is on the record.
pub spec fn Show.can_return_to(self, place: Place) -> Bool {
  place.seats <= @crowd.people.size
    and 0 <= place.toss_id <= @latest_toss_id
    and match place.scene {
      :trial(phase) if phase != :waiting =>
        has_toss(@record, place.number_on_record, place.toss_id, place.seats, place.tie_rule, phase)
      :bottle(:tossed | :opened | :repeated) | :label(_) => place.number_on_record == 0
      else => (place.toss_id, place.number_on_record) == (0, 0)
    }
}

pub fn Show.return_to(edit self, place: Place) {
  proved require @can_return_to(place)

  claim @place() == place
  claim identical(@crowd, old @crowd)
    and @record == old @record
    and @latest_toss_id == old @latest_toss_id

  Place { scene, seats, tie_rule, cure, toss_id, number_on_record } = place
  self = Show { ..self, scene, seats, tie_rule, cure, toss_id, number_on_record }
}

// The same show, with another day in place of the later round.
pub fn Show.with_later(self, later_name: Str, scores: [Score]) -> Show {
  require scores.size == @crowd.people.size

  people = List.filled_by(scores.size, id => Person { ..@crowd.people[id], later: scores[id] })
  Show { ..self, crowd: Crowd { ..@crowd, people, later_name } }
}

// A step that doesn't belong in this scene does nothing.
pub fn Show.apply(edit self, step: Step) {
  // Nothing that happens in the show alters a score, least of all a cure.
  claim identical(@crowd, old @crowd)

  // Choosing a cure changes nothing else, so it can't move anyone on the stage or between groups.
  claim if step is :choose(cure) { identical(self, Show { ..old self, cure }) }

  // A change of seats or of the rule for ties calls a trial off, and new coins seal the envelope
  // again.
  claim if @act() is :trial | :bottle and (@seats, @tie_rule) != old (@seats, @tie_rule) {
    @scene is :trial(:waiting) | :bottle(:waiting)
  }

  claim @seed == old @seed
  claim if @latest_toss_id != old @latest_toss_id {
    step == :toss_coins and @scene is :trial(:tossed) | :bottle(:tossed)
  }

  claim if step == :toss_coins and old @scene is :trial(_) { @latest_toss_id > old @latest_toss_id }

  // A toss has new coins, even after Back, and no other step changes them.
  claim @toss_id
    == (if @latest_toss_id != old @latest_toss_id { old @latest_toss_id + 1 } else { old @toss_id })

  // A bottle gets one toss.
  claim if old @act() == :bottle {
    (@latest_toss_id > old @latest_toss_id)
      == (step == :toss_coins and old @scene == :bottle(:waiting))
  }

  // The label is reached only by a call, and the call is final.
  claim if @scene is :label(call) {
    @scene == old @scene or (step == :call(call) and old @scene == :bottle(:repeated))
  }

  // Each toss of act V goes on the record, and nothing else does. Once it's there, it can only be
  // opened.
  claim @record.size
    == old @record.size
      + (if @act() == :bottle { 0 } else { @latest_toss_id - old @latest_toss_id })
  claim every i, toss in old @record {
    @record[i] == toss
      or (step == :open_envelope
        and i == @number_on_record - 1
        and @record[i] == Toss { ..toss, is_opened: true })
  }

  claim if @record.size > old @record.size {
    @number_on_record == @record.size and @record.last()?.is_opened == false
  }

  match step {
    :set_seats(seats) => @restage(min(seats, @crowd.people.size), @tie_rule)
    :hook_the_worst => if @scene == :hook { @seats = @suggested_seats() }
    :settle_ties(rule) => @restage(@seats, rule)
    :choose(cure) => @cure = cure
    :go_to(act) => @begin(act)
    :award_cure => if @scene is :cure(_) { @scene = :cure(true) }
    :reverse_time => if @scene is :backward(is_reversed) { @scene = :backward(not is_reversed) }
    :toss_coins => if @scene is :trial(_) | :bottle(:waiting) { @toss_coins() }
    :open_envelope => if @phase() == :tossed { @open_envelope() }
    :repeat_trial => if @phase() == :opened { @scene = @scene.with_phase(:repeated) }
    :call(call) => if @scene == :bottle(:repeated) { @scene = :label(call) }
    :next_bottle => if @scene is :label(_) { @scene = opening(:bottle) }
  }
}

// Changing who is on the stage calls off a trial, so that nobody can tune one whose result they've
// seen.
fn Show.restage(edit self, seats: Size, rule: TieRule) {
  if seats == @seats and rule == @tie_rule { return }
  if @act().has_coins() { @scene = opening(@act()) }
  @seats = seats
  @tie_rule = rule
}

// The record is act V's alone, since a bottle's toss goes on the scoreboard.
fn Show.toss_coins(edit self) {
  @latest_toss_id += 1
  @toss_id = @latest_toss_id
  if @scene is :trial(_) {
    @record.push(Toss { id: @toss_id, seats: @seats, tie_rule: @tie_rule })
    @number_on_record = @record.size
  }

  @scene = @scene.with_phase(:tossed)
}

fn Show.open_envelope(edit self) {
  require @phase() == :tossed

  if @scene is :trial(_) { @record[@number_on_record - 1].is_opened = true }
  @scene = @scene.with_phase(:opened)
}

fn Show.begin(edit self, act: Act) {
  if act == @act() { return }

  // The later acts have nothing to show without patients.
  if @seats == 0 and act != :hook { @seats = @suggested_seats() }
  @scene = opening(act)
}

pub fn Show.suggested_seats(self) -> Size { max(@crowd.people.size / 4, 2) }

pub fn Show.act(self) -> Act { @scene.act() }

pub fn Show.phase(self) -> TrialPhase? { @scene.phase() }

pub fn Show.first(self) -> Round {
  if @scene == :backward(true) { :later } else { :earlier }
}

pub fn Show.second(self) -> Round { @first().other() }

// Whether the second round is hidden from the class.
pub fn Show.is_sealed(self) -> Bool {
  @scene is :hook | :cure(false) or @phase() is some(:waiting | :tossed)
}

pub fn Show.rounds_seen(self) -> List<Round> {
  if @is_sealed() { [@first()] } else { [@first(), @second()] }
}

// The show as the page is given it. A sealed round is replaced by a copy of the first, so that
// nothing that's worked out from both rounds, such as the number of decimal places, can give it
// away.
pub fn Show.as_seen(self) -> Show {
  if not @is_sealed() { return self }
  people = @crowd.people.map(it => Person { ..it, later: it.earlier })
  Show { ..self, crowd: Crowd { ..@crowd, people } }
}

pub fn Show.is_cure_given(self) -> Bool {
  @scene is not (:hook | :cure(false)) and @phase() != :waiting
}

pub fn Show.selection(self) -> Selection { @selection_by(@first()) }

// Who would be on the stage if `first` were treated as the first round.
pub fn Show.selection_by(self, first: Round) -> Selection {
  candidates = hand_out_tickets(@crowd.scores(first), @crowd.worst, @seed)
  selection.pick_worst(candidates, @seats, @tie_rule)
}

// Everyone's raffle ticket, for other files' claims.
pub spec fn Show.tickets(self) -> List<Int> { shuffled_tickets(@crowd.people.size, @seed) }

// A person's ticket is the same in either direction of time.
fn hand_out_tickets(scores: [Score], worst: End, seed: Int) -> List<Candidate> {
  claim result.size == scores.size
  claim every id, candidate in result {
    candidate.id == id
      and candidate.badness == (if worst == :high { scores[id].units } else { -scores[id].units })
  }

  claim result.all_distinct(it => it.ticket)

  tickets = shuffled_tickets(scores.size, seed)
  List.filled_by(scores.size, id => Candidate {
    id,
    badness: worst.badness(scores[id]).units,
    ticket: tickets[id],
  })
}

fn shuffled_tickets(count: Size, seed: Int) -> List<Int> {
  claim result.size == count and result.all_distinct(it => it)
  claim every ticket in result { 1 <= ticket <= count }

  var tickets = List<Int>.filled_by(count, i => i + 1), rng = random.new(seed)
  rng.shuffle(edit tickets)
  tickets
}

// The trial's groups, once the coins have been tossed.
pub fn Show.groups(self) -> Groups? {
  claim (result is none)
    == (@act() is not (:trial | :bottle) or @scene is :trial(:waiting) | :bottle(:waiting))
  claim if result is some(groups) { groups == @groups_in(0) }

  if @phase() is some(:tossed | :opened | :repeated) { @groups_in(0) } else { none }
}

// The groups in one repeat of the trial. The class's own is number 0.
pub fn Show.groups_in(self, repeat: Size) -> Groups {
  claim result.treated.all(id => id < @crowd.people.size)
  claim result.untreated.all(id => id < @crowd.people.size)

  cases = selection.ids(@selection().stage)
  trial.split(cases, @coins_in(repeat, cases.size))
}

// The groups in every repeat. The stage is picked just once for them all.
pub fn Show.splits(self) -> List<Groups> {
  claim result.size == trial.repeats
  claim every repeat, groups in result { groups == @groups_in(repeat) }

  cases = selection.ids(@selection().stage)
  List.filled_by(trial.repeats, repeat => trial.split(cases, @coins_in(repeat, cases.size)))
}

fn Show.coins_in(self, repeat: Size, cases: Size) -> List<Bool> {
  trial.toss_coins(cases.ceil_div(2), @seed, @run_of_coins(repeat))
}

// Each toss has a block of runs to itself, with one for each repeat.
fn Show.run_of_coins(self, repeat: Size) -> Int { @toss_id * trial.repeats + repeat }

// A person's score in the round that's treated as first. It shares no helper with the code.
spec fn first_score(show: Show, id: Size) -> Score {
  require id < show.crowd.people.size

  person = show.crowd.people[id]
  if show.scene == :backward(true) { person.later } else { person.earlier }
}

// Two shows are at the same point, with the same tickets and coins. Their scores, names and cures
// may all differ.
spec fn are_in_step(a: Show, b: Show) -> Bool {
  (a.scene, a.seats, a.tie_rule) == (b.scene, b.seats, b.tie_rule)
    and (a.seed, a.latest_toss_id, a.toss_id) == (b.seed, b.latest_toss_id, b.toss_id)
    and (a.crowd.people.size, a.crowd.worst) == (b.crowd.people.size, b.crowd.worst)
}

// Two shows have the same scores, tickets, seats and coins, and time runs the same way in both.
pub spec fn are_alike(a: Show, b: Show) -> Bool {
  identical(a.crowd, b.crowd)
    and (a.seed, a.seats, a.tie_rule, a.toss_id) == (b.seed, b.seats, b.tie_rule, b.toss_id)
    and a.first() == b.first()
}

// A step in a form that claims can call.
pub fn Show.after(self, step: Step) -> Show {
  var next = self
  next.apply(step)
  next
}

// No step looks at a score, as it would if it tossed again until the cure came out ahead.
pub proof fn no_step_peeks(a: Show, b: Show, step: Step) {
  require are_in_step(a, b)

  claim are_in_step(a.after(step), b.after(step))
  claim if (a.record, a.number_on_record) == (b.record, b.number_on_record) {
    (a.after(step).record, a.after(step).number_on_record)
      == (b.after(step).record, b.after(step).number_on_record)
  }
}

// Nor does starting a show, or inventing its scores again.
pub proof fn no_start_peeks(a: Crowd, b: Crowd, seed: Int, show: Show) {
  require a.people.size == b.people.size, a.worst == b.worst

  claim are_in_step(Show(a, seed), Show(b, seed))
  claim are_in_step(show.with_crowd(a), show.with_crowd(b))
}

// Two shows may differ in every score of the second round, and they still put the same people on
// the stage and in each group, in the class's own trial and in every repeat of it.
pub proof fn outcomes_play_no_part(a: Show, b: Show, repeat: Size) {
  require are_in_step(a, b)
  require every id in 0..a.crowd.people.size { first_score(a, id) == first_score(b, id) }

  claim a.selection() == b.selection()
  claim a.groups() == b.groups()
  claim a.groups_in(repeat) == b.groups_in(repeat)

  prove a.crowd.scores(a.first()) == b.crowd.scores(b.first())
}

// Nobody is left in the crowd while someone with a better first score is on the stage.
pub proof fn nobody_is_passed_over(show: Show) {
  spec scores =
    show.crowd.people.map(it => if show.scene == :backward(true) { it.later } else { it.earlier })
  claim every up in show.selection().stage {
    every down in show.selection().rest {
      if show.crowd.worst == :high {
        scores[up.id] >= scores[down.id]
      } else {
        scores[up.id] <= scores[down.id]
      }
    }
  }
}

// Everyone is considered, and two people with the same score are parted only by a tie that names
// them.
pub proof fn ties_are_open(show: Show) {
  spec picked = show.selection()
  spec scores = show.crowd.scores(show.first())
  claim picked.stage.size + picked.rest.size == show.crowd.people.size
  claim if show.tie_rule == :raffle or picked.tied.is_empty() { picked.stage.size == show.seats }
  claim every up in picked.stage {
    every down in picked.rest {
      if scores[up.id] == scores[down.id] {
        show.tie_rule == :raffle and picked.tied.has(up) and picked.tied.has(down)
      }
    }
  }
}

// Each person is on the stage or in the crowd, once, with a ticket that nobody else has. It's the
// same ticket in either direction of time.
pub proof fn everyone_has_their_own_ticket(show: Show) {
  spec everyone = show.selection().stage + show.selection().rest
  spec size = show.crowd.people.size
  claim everyone.size == size
  claim every person in everyone { person.id < size and 1 <= person.ticket <= size }
  claim everyone.all_distinct(it => it.id)
  claim everyone.all_distinct(it => it.ticket)
  claim every person in everyone {
    person.ticket == shuffled_tickets(size, show.seed)[person.id]
  }
}

// Nobody loses a seat to an equal case for their place in the list, but only to a lower ticket.
pub proof fn only_a_lower_ticket_wins(show: Show) {
  claim every up in show.selection().stage {
    every down in show.selection().rest {
      if first_score(show, up.id) == first_score(show, down.id) { up.ticket < down.ticket }
    }
  }
}

// Whether it's raffled or kept together, a tie lists just the people on its score, once each.
pub proof fn a_tie_lists_everyone_on_its_score(show: Show) {
  spec picked = show.selection()
  claim picked.tied.all_distinct(it => it.id)
  claim every one in picked.tied {
    every other in picked.stage + picked.rest {
      picked.tied.has(other) == (first_score(show, other.id) == first_score(show, one.id))
    }
  }
}

proof fn nobody_has_two_seats(show: Show) {
  claim selection.ids(show.selection().stage).all_distinct(id => id)

  everyone_has_their_own_ticket(show)
}

// Between them the groups have just the people on the stage, and nobody is in both.
pub proof fn groups_are_fair(show: Show, repeat: Size) {
  spec groups = show.groups_in(repeat)
  claim is_permutation(groups.treated + groups.untreated, selection.ids(show.selection().stage))
  claim every id in groups.treated { not groups.untreated.has(id) }
  claim -1 <= groups.treated.size - groups.untreated.size <= 1

  nobody_has_two_seats(show)
}

// The stage is in order of first score, so neighbors on it are similar cases.
pub proof fn the_stage_is_in_order(show: Show) {
  spec stage = show.selection().stage
  claim every i in 1..stage.size {
    (ahead, behind) = (first_score(show, stage[i - 1].id), first_score(show, stage[i].id))
    if show.crowd.worst == :high { ahead >= behind } else { ahead <= behind }
  }
}

// In every trial, one of each pair of neighbors is treated and the other isn't. The pair's own coin
// says which, and an odd one out has a coin too.
pub proof fn coins_part_neighbors(show: Show, repeat: Size, pair: Size) {
  require 2 * pair < show.selection().stage.size

  spec stage = selection.ids(show.selection().stage)
  spec groups = show.groups_in(repeat)
  spec is_heads = show.coins_in(repeat, stage.size)[pair]
  spec first = stage[2 * pair]
  claim if is_heads { groups.treated.has(first) } else { groups.untreated.has(first) }
  claim if 2 * pair + 1 < stage.size {
    second = stage[2 * pair + 1]
    if is_heads { groups.untreated.has(second) } else { groups.treated.has(second) }
  }
}

// No trial takes its coins from another, in its own pile or in that of any other toss.
pub proof fn every_trial_has_its_own_coins(a: Show, b: Show, in_a: Size, in_b: Size) {
  require in_a < trial.repeats, in_b < trial.repeats

  claim if a.run_of_coins(in_a) == b.run_of_coins(in_b) { a.toss_id == b.toss_id and in_a == in_b }
}

// The scenes before the cure is awarded, and before a trial's envelope is opened.
spec fn is_before_the_reveal(scene: Scene) -> Bool {
  match scene {
    :hook => true
    :cure(is_awarded) => not is_awarded
    :backward(_) | :trick | :label(_) => false
    :trial(phase) | :bottle(phase) => phase is not (:opened | :repeated)
  }
}

// Put any other scores in a sealed envelope, and the page is given the very same show.
pub proof fn a_sealed_round_is_unseen(show: Show, people: List<Person>) {
  require is_before_the_reveal(show.scene), people.size == show.crowd.people.size
  require every id, person in people {
    identical(person, Person { ..show.crowd.people[id], later: person.later })
  }

  claim identical(Show { ..show, crowd: Crowd { ..show.crowd, people } }.as_seen(), show.as_seen())
}

// Nothing else is hidden, and the stage and the groups that the class sees are the real ones.
pub proof fn the_rest_is_seen_truly(show: Show) {
  spec seen = show.as_seen()
  claim if not is_before_the_reveal(show.scene) { identical(seen, show) }
  claim seen.crowd.people.size == show.crowd.people.size
  claim identical(seen, Show { ..show, crowd: Crowd { ..show.crowd, people: seen.crowd.people } })
  claim every id, person in seen.crowd.people {
    identical(person, Person { ..show.crowd.people[id], later: person.later })
  }

  claim seen.selection() == show.selection() and seen.groups() == show.groups()

  outcomes_play_no_part(seen, show, 0)
}

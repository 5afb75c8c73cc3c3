// The averages that the show quotes.
import ./crowd { Amount, Crowd, Round, Score }
import ./selection { Candidate }
import ./show { Show, Step }
import ./trial { Groups }

// How a group did. `gain` is how far its average moved away from the worst end of the scale.
pub data Outcome { size: Size, before: Amount, after: Amount, gain: Amount, improved: Size }

// `advantage` is how much more the treated group gained.
pub data Comparison { treated: Outcome, untreated: Outcome, advantage: Amount }

// One line of the record of tosses. `gap` is the cure's advantage, or none if it wasn't opened.
pub data TossResult { number: Int, people: Size, gap: Amount? }

// The number of decimal places that tells this crowd's averages apart. It comes from the earlier
// round alone, so it's the same in every act.
pub fn places(crowd: Crowd) -> Size {
  claim 1 <= result <= 6

  // However far off the others are, there's room for each earlier score, up to three places.
  claim result >= 3 or crowd.people.all(it => it.earlier.units % last_place(result) == 0)

  places_for(crowd.scores(:earlier))
}

fn places_for(scores: [Score]) -> Size {
  (low, high) = (scores.min() else 0, scores.max() else 0)
  var count = 1, span: Amount = high - low
  while span < 5 and count < Amount.places {
    // If everyone has the same score, it only has to be written in full.
    if span == 0 and low.round(count, :down) == low { break }
    span *= 10
    count += 1
  }

  // One wild score widens the span, and mustn't blur the rest.
  while count < 3 and scores.any(it => it.round(count, :down) != it) { count += 1 }
  count
}

// What a 1 in the last decimal place is worth. Units are millionths.
spec fn last_place(places: Size) -> Int {
  match places {
    1 => 100_000
    2 => 10_000
    3 => 1000
    4 => 100
    5 => 10
    else => 1
  }
}

// `mean` is within half of its last decimal place of the exact average.
spec fn is_rounded_mean(mean: Amount, scores: [Score], places: Size) -> Bool {
  error = mean.units * scores.size - scores.sum(it => it.units)
  -last_place(places) * scores.size <= 2 * error <= last_place(places) * scores.size
}

// An average is rounded before anything is worked out from it, so that the sums on the screen come
// out right for a student who checks them.
fn average(scores: [Score], places: Size) -> Amount? {
  require 1 <= places <= Amount.places
  claim (result is none) == scores.is_empty()
  claim if result is some(mean) { is_rounded_mean(mean, scores, places) }

  if scores.is_empty() { return none }
  scores.sum().div_to_places(scores.size, places, :half_up)
}

// A difference of rounded figures can be on the wrong side of zero. If `rounded` is, it gives way
// to the real difference, which is `total / count` millionths.
fn with_true_sign(rounded: Amount, total: i128, count: Int) -> Amount {
  require count >= 1
  claim (result > 0) == (total > 0) and (result < 0) == (total < 0)
  claim result == rounded or result.units.sign() != rounded.units.sign()

  if rounded.units.sign() == total.sign() { return rounded }
  real = Amount.units(Int(total.div_round(count, :up) else panic("the count isn't 0")))

  // It's next to nothing, so one digit is enough.
  var decimals = 1
  while decimals < Amount.places and real.round(decimals, :down) == 0 { decimals += 1 }
  real.round(decimals, :half_up) else panic("it's far from an Amount's limits")
}

fn total_gain(crowd: Crowd, ids: [Size], first: Round) -> i128 {
  claim result == exact_gain(crowd, ids, first)

  ids.sum(id => crowd.gain(id, first).units)
}

// How far a group moved away from the worst end, all told, in millionths. It shares no helper with
// the code.
spec fn exact_gain(crowd: Crowd, ids: [Size], first: Round) -> Int {
  require ids.all(id => id < crowd.people.size)

  ids.sum(id => {
    fall = crowd.people[id].earlier.units - crowd.people[id].later.units
    if (crowd.worst == :high) == (first == :earlier) { fall } else { -fall }
  })
}

// Returns none for a group with nobody in it.
pub fn outcome(crowd: Crowd, ids: [Size], first: Round) -> Outcome? {
  claim (result is none) == ids.is_empty()
  claim if result is some(it) { it.size == ids.size }
  spec earlier = ids.map(id => crowd.people[id].earlier)
  spec later = ids.map(id => crowd.people[id].later)
  claim if result is some(it) {
    is_rounded_mean(it.before, if first == :earlier { earlier } else { later }, places(crowd))
      and is_rounded_mean(it.after, if first == :earlier { later } else { earlier }, places(crowd))
  }

  // A group is called better or worse just when it really is.
  claim if result is some(it) {
    exact = exact_gain(crowd, ids, first)
    (it.gain > 0) == (exact > 0) and (it.gain < 0) == (exact < 0)
  }

  // The sum on the screen comes out right, unless it would give another verdict.
  claim if result is some(it) {
    difference = if crowd.worst == :high { it.before - it.after } else { it.after - it.before }
    it.gain == difference or it.gain.units.sign() != difference.units.sign()
  }

  (firsts, seconds) = (crowd.scores(first), crowd.scores(first.other()))
  decimals = places(crowd)
  before = try average(ids.map(id => firsts[id]), decimals)
  after = try average(ids.map(id => seconds[id]), decimals)
  improved = ids.count(id => crowd.gain(id, first) > 0)
  rounded_gain = crowd.worst.badness(before - after)
  gain = with_true_sign(rounded_gain, total_gain(crowd, ids, first), ids.size)
  Outcome { size: ids.size, before, after, gain, improved }
}

// How the worst cases of one round did in the other.
pub fn of_stage(show: Show, first: Round) -> Outcome? {
  outcome(show.crowd, selection.ids(show.selection_by(first).stage), first)
}

pub fn of_everyone(show: Show) -> Outcome? { outcome(show.crowd, show.crowd.ids(), show.first()) }

// The stage's mirror image: as many of the best cases left in the crowd, and any who tie with them.
pub fn best_cases(show: Show) -> List<Size> {
  picked = show.selection()
  mirrored = picked.rest.map(it => Candidate { ..it, badness: -it.badness })
  seats = min(picked.stage.size, mirrored.size)
  selection.ids(selection.pick_worst(mirrored, seats, :all_up).stage)
}

pub fn of_best(show: Show) -> Outcome? { outcome(show.crowd, best_cases(show), show.first()) }

// What the people on the stage would average without luck, if that's known.
pub fn usual_on_stage(show: Show) -> Amount? {
  usuals = show.selection().stage.filter_map(it => show.crowd.people[it.id].usual)
  average(usuals, places(show.crowd))
}

pub fn of_trial(show: Show) -> Comparison? { compare(show, try show.groups()) }

// Returns none if either group is empty.
pub fn compare(show: Show, groups: Groups) -> Comparison? {
  claim (result is none) == (groups.treated.is_empty() or groups.untreated.is_empty())

  // Each group gets its own figures.
  claim if result is some(it) {
    outcome(show.crowd, groups.treated, show.first()) == it.treated
      and outcome(show.crowd, groups.untreated, show.first()) == it.untreated
  }

  // The cure is called ahead or behind just when it really is.
  claim if result is some(it) {
    treated = exact_gain(show.crowd, groups.treated, show.first()) * groups.untreated.size
    untreated = exact_gain(show.crowd, groups.untreated, show.first()) * groups.treated.size
    (it.advantage > 0) == (treated > untreated) and (it.advantage < 0) == (treated < untreated)
  }

  // The sum on the screen comes out right, unless it would give another verdict.
  claim if result is some(it) {
    difference = it.treated.gain - it.untreated.gain
    it.advantage == difference or it.advantage.units.sign() != difference.units.sign()
  }

  treated = try outcome(show.crowd, groups.treated, show.first())
  untreated = try outcome(show.crowd, groups.untreated, show.first())
  (lead, scale) = exact_gap(show, groups)
  advantage = with_true_sign(treated.gain - untreated.gain, lead, scale)
  Comparison { treated, untreated, advantage }
}

// How much more the treated gained on average, in millionths, as the top and bottom of a fraction.
fn exact_gap(show: Show, groups: Groups) -> (i128, Int) {
  lead = total_gain(show.crowd, groups.treated, show.first()) * groups.untreated.size
    - total_gain(show.crowd, groups.untreated, show.first()) * groups.treated.size
  (lead, groups.treated.size * groups.untreated.size)
}

// Every toss that the class has made on these scores, in order.
pub fn of_tosses(show: Show) -> List<TossResult> {
  claim result.size == show.record.size
  claim every i, line in result { line == of_toss(show, i) }

  List.filled_by(show.record.size, i => of_toss(show, i))
}

fn of_toss(show: Show, index: Size) -> TossResult {
  claim result.number == index + 1
  claim show.record[index].is_opened or result.gap is none

  then = show.at_toss(index)
  gap = if show.record[index].is_opened { of_trial(then)?.advantage } else { none }
  TossResult { number: index + 1, people: then.selection().stage.size, gap }
}

// The cure's advantage in each of many trials on the same people. The class's own trial is first.
pub fn repeat_trial(show: Show) -> List<Amount> {
  // None is dropped or tossed again for how it came out.
  claim if show.selection().stage.size >= 2 {
    result.size == trial.repeats and every repeat in 0..trial.repeats {
      compare(show, show.groups_in(repeat))?.advantage == result[repeat]
    }
  }

  splits = show.splits()
  prove splits == List.filled_by(trial.repeats, repeat => show.groups_in(repeat))
  splits.filter_map(groups => compare(show, groups)?.advantage)
}

// For each of those trials, whether the treated were at least as far ahead as in the class's own.
pub fn as_far_ahead(show: Show) -> List<Bool> {
  claim result.size == trial.repeats and result[0]
  claim every repeat, is_marked in result {
    is_marked == is_as_far_ahead(show, show.groups_in(repeat), show.groups_in(0))
  }

  gaps = show.splits().map(groups => exact_gap(show, groups))
  (own_lead, own_scale) = gaps[0]
  gaps.map(((lead, scale)) => lead * own_scale >= own_lead * scale)
}

pub fn count_as_far_ahead(show: Show) -> Size {
  claim 1 <= result <= trial.repeats

  as_far_ahead(show).count(it => it)
}

spec fn is_of(crowd: Crowd, groups: Groups) -> Bool {
  groups.treated.all(id => id < crowd.people.size)
    and groups.untreated.all(id => id < crowd.people.size)
}

// Whether the gap between the exact average gains is as large in `a` as in `b`, with the four
// divisions multiplied out.
spec fn is_as_far_ahead(show: Show, a: Groups, b: Groups) -> Bool {
  require is_of(show.crowd, a), is_of(show.crowd, b)

  in_a = exact_gain(show.crowd, a.treated, show.first()) * a.untreated.size
    - exact_gain(show.crowd, a.untreated, show.first()) * a.treated.size
  in_b = exact_gain(show.crowd, b.treated, show.first()) * b.untreated.size
    - exact_gain(show.crowd, b.untreated, show.first()) * b.treated.size
  in_a * (b.treated.size * b.untreated.size) >= in_b * (a.treated.size * a.untreated.size)
}

// No later score, sealed or seen, has a say in the decimal places, or in an earlier average.
pub proof fn later_scores_round_nothing(a: Crowd, b: Crowd, ids: [Size]) {
  require a.people.size == b.people.size, ids.all(id => id < a.people.size)
  require every id, person in a.people { person.earlier == b.people[id].earlier }

  claim places(a) == places(b)
  claim if outcome(a, ids, :earlier) returns in_a {
    if outcome(b, ids, :earlier) returns in_b { in_a?.before == in_b?.before }
  }

  prove a.scores(:earlier) == b.scores(:earlier)
}

// The record has the trial that's on just as the class is told it, or was before they went back.
pub proof fn a_toss_is_recorded_as_announced(show: Show) {
  require show.scene is :trial(:tossed | :opened | :repeated)

  claim if of_toss(show, show.number_on_record - 1) returns line {
    line.people == show.selection().stage.size
      and if show.scene == :trial(:tossed)
          and not show.record[show.number_on_record - 1].is_opened {
            line.gap is none
          } else if of_trial(show) returns announced {
            line.gap == announced?.advantage
          }
  }
}

// No step drops a toss from the record, or changes how many took part, or a gap that was opened.
pub proof fn no_step_rewrites_a_toss(show: Show, step: Step, index: Size) {
  require index < show.record.size

  spec next = show.after(step)
  claim index < next.record.size
  claim if of_toss(show, index) returns was {
    if of_toss(next, index) returns now {
      now.people == was.people and (was.gap is none or now.gap == was.gap)
    }
  }
}

// Neither the scene nor the cure has a say in the count.
pub proof fn the_count_follows_the_toss(a: Show, b: Show) {
  require show.are_alike(a, b)

  claim count_as_far_ahead(a) == count_as_far_ahead(b)

  prove a.selection() == b.selection()
  prove a.splits() == b.splits()
  prove as_far_ahead(a) == as_far_ahead(b)
}

// How coins split the stage into groups, and the proofs that they're fair and blind.
part of show

// The trial's groups, once the coins have been tossed.
pub fn Show.groups(self) -> Groups? {
  claim (result is none)
    == (@act() is not (:trial | :bottle) or @scene is :trial(:waiting) | :bottle(:waiting))
  claim if result is some(groups) { groups == @groups_in(0) }

  if @phase() is some(:tossed | :opened | :repeated) { @groups_in(0) } else { none }
}

// The groups in one repeat of the trial. The class's own is number 0.
pub fn Show.groups_in(self, repeat: Size) -> Groups {
  claim result.treated.all(id => id < @crowd.people.size)
  claim result.untreated.all(id => id < @crowd.people.size)

  cases = selection.ids(@selection().stage)
  trial.split(cases, @coins_in(repeat, cases.size))
}

// The groups in every repeat. The stage is picked just once for them all.
pub fn Show.splits(self) -> List<Groups> {
  claim result.size == trial.repeats
  claim every repeat, groups in result { groups == @groups_in(repeat) }

  cases = selection.ids(@selection().stage)
  List.filled_by(trial.repeats, repeat => trial.split(cases, @coins_in(repeat, cases.size)))
}

fn Show.coins_in(self, repeat: Size, cases: Size) -> List<Bool> {
  trial.toss_coins(cases.ceil_div(2), @seed, @run_of_coins(repeat))
}

// Each toss has a block of runs to itself, with one for each repeat.
fn Show.run_of_coins(self, repeat: Size) -> Int { @toss_id * trial.repeats + repeat }

// Between them the groups have just the people on the stage, and nobody is in both.
pub proof fn groups_are_fair(show: Show, repeat: Size) {
  spec groups = show.groups_in(repeat)
  claim is_permutation(groups.treated + groups.untreated, selection.ids(show.selection().stage))
  claim every id in groups.treated { not groups.untreated.has(id) }
  claim -1 <= groups.treated.size - groups.untreated.size <= 1

  nobody_has_two_seats(show)
}

// In every trial, one of each pair of neighbors is treated and the other isn't. The pair's own coin
// says which, and an odd one out has a coin too.
pub proof fn coins_part_neighbors(show: Show, repeat: Size, pair: Size) {
  require 2 * pair < show.selection().stage.size

  spec stage = selection.ids(show.selection().stage)
  spec groups = show.groups_in(repeat)
  spec is_heads = show.coins_in(repeat, stage.size)[pair]
  spec first = stage[2 * pair]
  claim if is_heads { groups.treated.has(first) } else { groups.untreated.has(first) }
  claim if 2 * pair + 1 < stage.size {
    second = stage[2 * pair + 1]
    if is_heads { groups.untreated.has(second) } else { groups.treated.has(second) }
  }
}

// No trial takes its coins from another, in its own pile or in that of any other toss.
pub proof fn every_trial_has_its_own_coins(a: Show, b: Show, in_a: Size, in_b: Size) {
  require in_a < trial.repeats, in_b < trial.repeats

  claim if a.run_of_coins(in_a) == b.run_of_coins(in_b) { a.toss_id == b.toss_id and in_a == in_b }
}

// Two shows are at the same point, with the same tickets and coins. Their scores, names and cures
// may all differ.
spec fn are_in_step(a: Show, b: Show) -> Bool {
  (a.scene, a.seats, a.tie_rule) == (b.scene, b.seats, b.tie_rule)
    and (a.seed, a.latest_toss_id, a.toss_id) == (b.seed, b.latest_toss_id, b.toss_id)
    and (a.crowd.people.size, a.crowd.worst) == (b.crowd.people.size, b.crowd.worst)
}

// No step looks at a score, as it would if it tossed again until the cure came out ahead.
pub proof fn no_step_peeks(a: Show, b: Show, step: Step) {
  require are_in_step(a, b)

  claim are_in_step(a.after(step), b.after(step))
  claim if (a.record, a.number_on_record) == (b.record, b.number_on_record) {
    (a.after(step).record, a.after(step).number_on_record)
      == (b.after(step).record, b.after(step).number_on_record)
  }
}

// Nor does starting a show, or inventing its scores again.
pub proof fn no_start_peeks(a: Crowd, b: Crowd, seed: Int, show: Show) {
  require a.people.size == b.people.size, a.worst == b.worst

  claim are_in_step(Show(a, seed), Show(b, seed))
  claim are_in_step(show.with_crowd(a), show.with_crowd(b))
}

// Two shows may differ in every score of the second round, and they still put the same people on
// the stage and in each group, in the class's own trial and in every repeat of it.
pub proof fn outcomes_play_no_part(a: Show, b: Show, repeat: Size) {
  require are_in_step(a, b)
  require every id in 0..a.crowd.people.size { first_score(a, id) == first_score(b, id) }

  claim a.selection() == b.selection()
  claim a.groups() == b.groups()
  claim a.groups_in(repeat) == b.groups_in(repeat)

  prove a.crowd.scores(a.first()) == b.crowd.scores(b.first())
}

import ./crowd { Amount }
import ./results
import ./samples { in_town, played }
import ./scene { Call }
import ./trial

// Nothing is sealed in the fourth act, which has the luck slider.
test "the luck slider leaves a teacher's scores alone, though a crowd was invented before them" {
  var tent = in_town([:go_to(:trick)])
  tent.restart(:loaded(samples.six()), 2)
  tent.play(:go_to(:trick))
  tent.set_luck(0)
  expect tent.seen().crowd == samples.six() and tent.luck() is none
}

test "the luck slider invents the same people again, and keeps the show's place" {
  var tent = played(Tent(:invented(Recipe { seed: 5, size: 20 }), 1), [:go_to(:trick)])
  tent.set_luck(10)
  expect tent.seen().crowd == invent.invent(Recipe { seed: 5, size: 20, luck: 10 })
  expect tent.seen().scene == :trick and tent.seen().seats == 5
}

test "only other scores start a new record, and they don't bring the old coins back" {
  var tent = in_town([:go_to(:trial), :toss_coins])
  first_groups = tent.seen().groups()
  tent.play(:go_to(:trick))
  tent.set_luck(invent.default_luck)
  expect tent.seen().record.size == 1

  tent.set_luck(10)
  tent.set_luck(invent.default_luck)
  expect tent.seen().record.is_empty()
  tent = played(tent, [:go_to(:trial), :toss_coins])
  expect tent.seen().record.size == 1 and tent.seen().groups() != first_groups

  tent.restart(:loaded(samples.six()), 2)
  expect tent.seen().record.is_empty()
}

test "there's no toss for a bottle with loaded scores, or with one person on the stage" {
  (source, seats) =
    each((Source.loaded(samples.six()), 4), (Source.invented(Recipe { seed: 5 }), 1))
  tent = played(Tent(source, 1), [:set_seats(seats), :go_to(:bottle), :toss_coins, :open_envelope])
  expect tent.seen().scene == :bottle(:waiting)
}

test "a bottle gets one toss, with coins of its own, and act V doesn't record it" {
  tossed = in_town([:go_to(:trial), :toss_coins])
  tent = played(tossed, [:go_to(:bottle), :toss_coins])
  expect tent.seen().groups() != tossed.seen().groups()
  expect played(tent, [:toss_coins]) == tent and tent.seen().record == tossed.seen().record
}

const to_the_call: List<Step> = [:toss_coins, :open_envelope, :repeat_trial]

test "only a call reads the label, and a second call changes nothing" {
  var tent = in_town([:go_to(:bottle)])
  for step in to_the_call {
    expect played(tent, [:call(:real), :next_bottle]) == tent
    tent.play(step)
    expect tent.revealed() is none
  }

  tent.play(:call(:real))
  expect tent.revealed() is not none and played(tent, [:call(:water)]) == tent
  next = played(tent, [Step.next_bottle] + to_the_call + [Step.call(:real)])
  expect next.revealed()?.without != tent.revealed()?.without
  expect next.seen().groups() != tent.seen().groups()
}

data Tried { is_real: Bool, stood_out: Bool, doctors_figure: Amount, gap: Amount }

fn try_a_bottle(seed: Int, seats: Size) -> Tried {
  start = played(Tent(:invented(Recipe { seed }), -seed), [:set_seats(seats), :go_to(:bottle)])
  tent = played(start, to_the_call + [Step.call(:cant_tell)])
  comparison = results.of_trial(tent.seen()) else panic("the coins were tossed")
  Tried {
    is_real: tent.revealed()?.contents == :real,
    stood_out: bottle.stands_out(results.count_as_far_ahead(tent.seen())),
    doctors_figure: comparison.treated.gain,
    gap: comparison.advantage,
  }
}

fn percent_that_stood_out(bottles: [Tried]) -> Int {
  100 * bottles.count(it => it.stood_out) / bottles.size
}

test "over thousands of bottles, water seldom stands out, and medicine does if there are seats" {
  set_time_limit(120s)
  seats: Size = each(12, 50)
  bottles = List.filled_by(2000, seed => try_a_bottle(seed + 1, seats))
  (real, water) = (bottles.filter(it => it.is_real), bottles.filter(it => not it.is_real))
  expect 930 < real.size < 1070 and percent_that_stood_out(water) <= 5
  if seats == 50 {
    expect percent_that_stood_out(real) > 95
  } else {
    expect 40 <= percent_that_stood_out(real) <= 50
    expect water.sum(it => it.doctors_figure - 3) > 0
    expect water.sum(it => it.gap).abs() * 4 < water.sum(_ => Amount.units(1_000_000))
  }
}

test "only other scores empty the scoreboard, and they don't bring an old bottle back" {
  one_bottle = [Step.go_to(:bottle)] + to_the_call + [Step.call(:real)]
  read = in_town(one_bottle)
  var tent = played(read, [:go_to(:trick)])
  tent.set_luck(invent.default_luck)
  expect tent.scoreboard == read.scoreboard and tent.scoreboard.size == 1

  tent.set_luck(10)
  expect tent.scoreboard.is_empty()
  tent.set_luck(invent.default_luck)
  tent = played(tent, one_bottle)
  expect tent.scoreboard.size == 1 and tent.revealed()?.without != read.revealed()?.without
  tent.restart(:loaded(samples.six()), 2)
  expect tent.scoreboard.is_empty()
}

// Any step at all seldom gets as far as a label, so `onward` presses the act's own buttons.
type Move = onward(presses: u8, Call) | back(presses: u8) | other(Step)

// None stands for Back.
fn steps_of(move: Move) -> List<Step?> {
  match move {
    :back(presses) => List<Step?>.filled(1 + presses % 3, none)
    :other(:set_seats(seats)) => [Step.set_seats(seats % 8)]
    :other(step) => [step]
    :onward(presses, call) => {
      round = [Step.go_to(:bottle), Step.next_bottle] + to_the_call + [Step.call(call)]
      round[..3 + presses % 4].map(it => some(it))
    }
  }
}

test "the scoreboard matches the notes of a student who watches the show" (
  moves: List<Move>,
  seed: i32,
) {
  var tent = Tent(:invented(Recipe { seed, size: 7 }), 1), notes = List<Entry>()
  var drinking = trial.Groups {}
  for step in moves.flat_map(steps_of) {
    was = tent.seen()
    if step is some(forward) { tent.play(forward) } else { tent.go_back() }
    now = tent.seen()
    last = notes.size - 1
    is_on_trial = notes.last()?.ending == :on_trial
    if is_on_trial {
      if (now.seats, now.tie_rule, now.act()) != (was.seats, was.tie_rule, was.act()) {
        notes[last].ending = :called_off
      } else if step is some(:call(call))
          and was.scene == :bottle(:repeated)
          and tent.revealed() is some(read) {
        notes[last].ending = :read(call, read.contents)
      }
    }

    if now.scene != was.scene and now.scene is :bottle(phase) and now.groups() is some(groups) {
      match phase {
        :opened => notes[last].gap = results.of_trial(now)?.advantage
        :repeated => notes[last].as_far_ahead = results.as_far_ahead(now).count(it => it)
        else => if is_on_trial {
          expect groups == drinking
        } else {
          notes.push(Entry { people: groups.treated.size + groups.untreated.size })
          drinking = groups
        }
      }
    }

    expect tent.scoreboard == notes
  }
}

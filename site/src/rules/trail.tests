import ./cure { Cure }
import ./invent { Recipe }
import ./samples { in_class, in_town, played }
import ./scene { Scene }
import ./selection { Selection }
import ./show { Show }
import ./tent { Tent }
import ./trial { Groups }

// The seats after each press of Back, until it's greyed out.
fn seats_going_back(take tent: Tent) -> List<Size> {
  var seats = List<Size>()
  while tent.can_go_back() {
    tent.go_back()
    seats.push(tent.seen().seats)
  }

  seats
}

test "changes of seats in a row are one step, even with an idle press between them" {
  expect seats_going_back(in_class([:set_seats(1), :go_to(:hook), :set_seats(2), :set_seats(3)]))
    == [0]
  expect seats_going_back(in_class([:set_seats(1), :choose(:duck), :set_seats(2)])) == [1, 1, 0]
}

test "changes of seats that end where they began are no step" {
  steps: List<Step> = [:set_seats(2), :choose(:duck), :set_seats(3), :set_seats(2)]
  expect seats_going_back(in_class(steps)) == [2, 0]
  expect seats_going_back(in_class(steps + [Step.set_seats(4)])) == [2, 2, 0]
}

test "changes of seats that end where they began are a step if they called off a trial" {
  opened = in_class([:set_seats(4), :go_to(:trial), :toss_coins, :open_envelope])
  var tent = played(opened, [:set_seats(5), :set_seats(4)])
  tent.go_back()
  expect tent.seen() == opened.seen()
}

const toss_and_nudge: List<Step> = [:toss_coins, :set_seats(21), :set_seats(20)]

test "each nudge that calls off a bottle is a step of its own" {
  steps = [Step.go_to(:bottle), Step.set_seats(20)] + toss_and_nudge + toss_and_nudge
  expect seats_going_back(in_town(steps)) == [20, 20, 12, 0]
}

test "a nudge is a step if it calls off a bottle whose toss was taken back" {
  var tent = in_town([:go_to(:bottle), :set_seats(20), :toss_coins])
  tent.go_back()
  expect seats_going_back(played(tent, [:set_seats(21), :set_seats(20)])) == [20, 12, 0]
}

test "the toss of a bottle that was called off is no step, since there's nothing to take back" {
  expect seats_going_back(in_town([:go_to(:bottle), :toss_coins, :set_seats(20)])) == [12, 0]
}

test "a change of cure is still a step after the bottle that was on trial is called off" {
  var tent = in_town([:go_to(:bottle), :toss_coins, :open_envelope, :choose(:duck), :go_to(:trial)])
  for _ in 0..2 { tent.go_back() }
  expect (tent.seen().scene, tent.seen().cure) == (Scene.bottle(:waiting), Cure.sock)
}

test "Back ends a row of changes of seats" {
  var tent = in_class([:set_seats(2), :choose(:duck), :set_seats(5)])
  tent.go_back()
  tent.play(:set_seats(3))
  expect seats_going_back(tent) == [2, 2, 0]
}

test "Back doesn't reach past other scores, but a luck slider that stays put brings none" {
  var tent = in_town([:choose(:duck), :go_to(:trick)])
  tent.set_luck(invent.default_luck)
  expect tent.can_go_back()
  if each(true, false) { tent.set_luck(10) } else { tent.restart(:loaded(samples.six()), 2) }
  was = tent
  tent.go_back()
  expect not was.can_go_back() and tent == was and tent.seen().cure == :duck
}

// What a student would note of a scene. `bottle` is its number if it's on trial, and otherwise 0.
data Sketch {
  scene: Scene,
  settings: (Size, selection.TieRule, Cure),
  picked: Selection,
  groups: Groups?,
  toss: Size,
  bottle: Size,
}

fn sketch(tent: Tent) -> Sketch {
  seen = tent.seen()
  Sketch {
    scene: seen.scene,
    settings: (seen.seats, seen.tie_rule, seen.cure),
    picked: seen.selection(),
    groups: seen.groups(),
    toss: if seen.act() == :trial and seen.groups() is not none {
      seen.number_on_record
    } else {
      0
    },
    bottle: if seen.scene is :bottle(_) and seen.groups() is not none {
      tent.scoreboard.size
    } else {
      0
    },
  }
}

// One press, or one row of changes of seats.
data Noted { before: Sketch, after: Sketch, calls_off: Bool }

// A bottle that was called off leaves only its stage to go back to.
fn as_it_is_now(noted: Sketch, tent: Tent) -> Sketch {
  if noted.bottle > 0 and tent.scoreboard[noted.bottle - 1].ending == :called_off {
    Sketch { ..noted, scene: :bottle(:waiting), groups: none, bottle: 0 }
  } else {
    noted
  }
}

// The steps that Back should take back, with the next one last.
fn way_back(notes: [Noted], tent: Tent) -> List<Noted> {
  notes.filter(it => it.calls_off or as_it_is_now(it.before, tent) != as_it_is_now(it.after, tent))
}

fn bottles_called_off(tent: Tent) -> Size { tent.scoreboard.count(it => it.ending == :called_off) }

// `onward` presses the main button, since any step at all seldom gets far into a trial.
type Move =
  | back(u8)
  | onward(u8)
  | seats(u8)
  | nudge
  | one_fewer
  | to_trial
  | to_bottle
  | other(Step)

// None stands for Back.
fn press(move: Move, seen: Show) -> Step? {
  match move {
    :back(_) => none
    :seats(seats) => Step.set_seats(2 + seats % 3)
    :nudge => Step.set_seats(seen.seats + 1)
    :one_fewer => Step.set_seats(max(seen.seats, 1) - 1)
    :to_trial => Step.go_to(:trial)
    :to_bottle => Step.go_to(:bottle)
    :other(step) => step
    :onward(_) => match seen.scene {
      :trial(:waiting | :repeated) | :bottle(:waiting) => Step.toss_coins
      :trial(:tossed) | :bottle(:tossed) => Step.open_envelope
      :trial(:opened) | :bottle(:opened) => Step.repeat_trial
      :bottle(:repeated) => Step.call(:real)
      :label(_) => Step.next_bottle
      else => Step.go_to(:bottle)
    }
  }
}

fn presses(move: Move) -> List<Move> {
  if move is :nudge { return [:nudge, :one_fewer] }
  List.filled(if move is :back(more) | :onward(more) { 1 + more % 4 } else { 1 }, move)
}

test "Back goes through the scenes that a student sketched, and takes nothing off the record" (
  moves: List<Move>,
  seed: i32,
) {
  var tent = Tent(:invented(Recipe { seed, size: 7 }), 1)
  var notes = List<Noted>(), is_in_a_row = false
  for move in moves.flat_map(presses) {
    was = tent
    if press(move, tent.seen()) is some(step) {
      tent.play(step)
      if sketch(tent) != sketch(was) {
        var noted = Noted {
          before: sketch(was),
          after: sketch(tent),
          calls_off: bottles_called_off(tent) > bottles_called_off(was),
        }

        if is_in_a_row and step is :set_seats(_) and notes.pop() is some(row) {
          noted = Noted { ..row, after: noted.after, calls_off: row.calls_off or noted.calls_off }
        }

        notes.push(noted)
        is_in_a_row = step is :set_seats(_)
        if was.seen().act() == :bottle and step is :open_envelope | :call(_) { notes.clear() }
      }
    } else {
      tent.go_back()
      notes = way_back(notes, was)
      is_in_a_row = false
      expect sketch(tent) == as_it_is_now(notes.pop()?.before else sketch(was), was)
      expect (tent.seen().record, tent.scoreboard.size) == (was.seen().record, was.scoreboard.size)
    }

    expect tent.can_go_back() == not way_back(notes, tent).is_empty()
  }
}

// The show that's on, and the only ways to change it.
import ./rules/crowd { Crowd }
import ./rules/invent { Headcount, Percent, Recipe }
import ./rules/scene { Act }
import ./rules/show { Step }
import ./rules/tent { Tent }

pub const town_size = 50
pub const city_size = 200

var tonight = Tent(:invented(Recipe { seed: new_seed() }), new_seed())

// The views get only this, so they can't depend on a sealed round.
pub live current = @tonight.seen()

// The bottle whose label is being read, if there is one.
pub live revealed = @tonight.revealed()

pub live scoreboard = @tonight.scoreboard

pub live invented_luck = @tonight.luck()

pub live can_go_back = @tonight.can_go_back()

pub fn play(step: Step) {
  claim identical(@tonight.scores(), (old @tonight).scores())
  claim @tonight.is_loaded() == (old @tonight).is_loaded()

  @tonight.play(step)
}

pub fn go_back() {
  claim identical(@tonight.scores(), (old @tonight).scores())
  claim @tonight.is_loaded() == (old @tonight).is_loaded()

  @tonight.go_back()
}

pub fn load(take people: Crowd) {
  claim @tonight.is_loaded() and identical(@tonight.scores(), people)

  @tonight.restart(:loaded(people), new_seed())
}

pub fn invent_crowd(size: Headcount) {
  @tonight.restart(:invented(Recipe { seed: new_seed(), size }), new_seed())
}

// For a button in the story that invents a crowd, and goes on with it in `act`.
pub fn invent_crowd_in(
  act: Act,
  size: Headcount,
  luck: Percent = invent.default_luck,
  min_seats: Size = 0,
) {
  @tonight.restart_in(
    act,
    :invented(Recipe { seed: new_seed(), size, luck }),
    new_seed(),
    min_seats,
  )
}

pub fn set_luck(luck: Percent) {
  claim if (old @tonight).is_loaded() { identical(@tonight, old @tonight) }

  @tonight.set_luck(luck)
}

fn new_seed() -> Int { Random.below(1 << 50) }

// The show that's on, and the only ways to change it.
import ./rules/crowd { Crowd }
import ./rules/invent { Headcount, Percent, Recipe }
import ./rules/show { Show, Step }

pub const city_size = 200

var last_recipe = Recipe { seed: new_seed() }

var whole = Show(invent.invent(@last_recipe), new_seed())

// The views get only this, so they can't depend on a sealed round.
pub live current = @whole.as_seen()

// How the crowd was invented, or none if a teacher loaded it.
pub live recipe: Recipe? = if @current.crowd.is_invented() { @last_recipe } else { none }

pub fn play(step: Step) { @whole.apply(step) }

// Starts the show again, but keeps the class's favorite cure.
pub fn load(take people: Crowd) {
  cure = @current.cure
  @whole = Show(people, new_seed())
  play(:choose(cure))
}

pub fn invent_crowd(size: Headcount) {
  @last_recipe = Recipe { seed: new_seed(), size }
  load(invent.invent(@last_recipe))
}

// Invents both rounds again, for the same people. A teacher's own scores are never touched.
pub fn set_luck(luck: Percent) {
  if @recipe is none { return }
  @last_recipe.luck = luck
  @whole = @whole.with_crowd(invent.invent(@last_recipe))
}

fn new_seed() -> Int { Random.below(1 << 50) }

// The show that's on, and the only ways to change it.
import ./rules/invent { Recipe }
import ./rules/show { Show, Step }

pub var current = Show(invent.invent(Recipe { seed: new_seed() }), new_seed())

pub fn play(step: Step) { @current.apply(step) }

fn new_seed() -> Int { Random.below(1 << 50) }

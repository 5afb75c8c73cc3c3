// The show that's on, and the only ways to change it.
import ./rules/crowd { Crowd }
import ./rules/invent { Headcount, Recipe }
import ./rules/show { Show, Step }

pub var current = Show(invent.invent(Recipe { seed: new_seed() }), new_seed())

pub fn play(step: Step) { @current.apply(step) }

pub fn invent_crowd(size: Headcount) { load(invent.invent(Recipe { seed: new_seed(), size })) }

pub fn load(take people: Crowd) { @current = Show(people, new_seed()) }

fn new_seed() -> Int { Random.below(1 << 50) }

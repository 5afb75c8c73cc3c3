// A crowd that's small enough to work out by hand, and shows that have reached some scene.
import ./crowd { Crowd, End, Person, Score }
import ./invent { Recipe }
import ./show { Step }
import ./tent { Tent }

pub fn crowd_of(scores: [(Score, Score)], worst: End = :high) -> Crowd {
  people = scores.map(((earlier, later)) => Person { name: "Someone", earlier, later })
  Crowd { people, earlier_name: "May", later_name: "June", unit: "points", worst }
}

pub fn six(worst: End = :high) -> Crowd {
  crowd_of([(20, 12), (4, 9), (17, 18), (10, 21), (15, 15), (7, 5)], worst)
}

pub fn played(take tent: Tent, steps: [Step]) -> Tent {
  for step in steps { tent.play(step) }
  tent
}

// The six, loaded as a teacher's own.
pub fn in_class(steps: [Step]) -> Tent { played(Tent(:loaded(six()), 1), steps) }

// An invented town of 50.
pub fn in_town(steps: [Step]) -> Tent { played(Tent(:invented(Recipe { seed: 5 }), 1), steps) }

// A crowd that's small enough to work out by hand.
import ./crowd { Crowd, End, Person, Score }

pub fn crowd_of(scores: [(Score, Score)], worst: End = :high) -> Crowd {
  people = scores.map(((earlier, later)) => Person { name: "Someone", earlier, later })
  Crowd { people, earlier_name: "May", later_name: "June", unit: "points", worst }
}

pub fn six(worst: End = :high) -> Crowd {
  crowd_of([(20, 12), (4, 9), (17, 18), (10, 21), (15, 15), (7, 5)], worst)
}

import ../rules/invent { Headcount, Recipe }

test "a crowd of any size stays in its band and its columns, each in a spot of their own" {
  size: Headcount = each(2, 60, 500)
  people = invent.invent(Recipe { seed: 3, size })
  scores = people.scores(:earlier)
  line = Axis.for_scores(scores, each(520.0, 960.0))
  spots = stack(scores, [], line, Band { top: 100.0, height: 140.0, is_hanging: each(false, true) })
  for id, spot in spots {
    expect line.column_at(spot.x) == line.column_of(scores[id])
    expect spot.y - figure_height * spot.scale > 99.99 and spot.y < 240.01
    expect spots.find(spot) == id
  }
}

test "any number of patients fit on the stage" {
  count = each(0, 1, 12, 31, 500)
  spots = seat(count, Area { left: 100.0, top: 50.0, width: 600.0, height: 150.0 })
  expect spots.size == count
  for place, spot in spots {
    expect (spot.x - 400.0).abs() + seat_width * spot.scale / 2.0 < 300.01
    expect spot.y - (seat_height - name_height) * spot.scale > 49.99 and spot.y < 200.0
    expect spots.find(spot) == place
  }
}

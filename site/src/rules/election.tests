import ./samples { on_a_line }

fn ballot(election: Election, x: point.Across) -> List<Name> {
  election.ranking(Point(x, 0)).map(candidate => candidate.name)
}

test "a ballot runs from the nearest candidate to the farthest" {
  election = on_a_line([], [10, 50, 80])
  expect ballot(election, 60) == [:ben, :cleo, :ada]
  expect election.favorite(Point(60, 0)).name == :ben
}

test "a voter who is exactly between two candidates goes by the alphabet" {
  election = on_a_line([], [90, 60, 40])
  expect ballot(election, 50) == [:ben, :cleo, :ada]
  expect election.favorite(Point(50, 0)).name == :ben
}

test "a withdrawal leaves the rest of a ballot in order" {
  expect ballot(on_a_line([], [10, 50, 80]).without(:ben), 60) == [:cleo, :ada]
}

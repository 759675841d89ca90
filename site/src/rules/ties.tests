import ./samples { on_a_line }

test "a tie for first names everyone in it, and whoever it went to" {
  election = on_a_line([(10, 1), (50, 3), (80, 3)], [10, 50, 80])
  expect for_first(:plurality, election) == Tie { names: [:ben, :cleo], total: 3, picked: :ben }
  expect for_last(election) is none
}

test "a tie for last drops the later name" {
  election = on_a_line([(10, 2), (50, 2), (80, 3)], [10, 50, 80])
  expect for_last(election) == Tie { names: [:ada, :ben], total: 2, picked: :ben }
  expect for_first(:plurality, election) is none
}

test "a voter can be torn over a later place than first" {
  election = on_a_line([], [10, 50, 80])
  expect is_torn(election, Point(45, 0)) and not is_torn(election, Point(46, 0))
}

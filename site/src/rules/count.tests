import ./samples { on_a_line }

// Four voters rank Ada, Ben, Cleo. Two rank Ben, Cleo, Ada, and three rank Cleo, Ben, Ada.
fn totals(marking: Marking, reach: election.Reach = 20) -> List<Int> {
  count = Count {
    election: on_a_line([(10, 4), (60, 2), (80, 3)], [10, 50, 80], reach: reach),
    marking,
  }

  count.tally().scores.map(score => score.total)
}

expect totals(:first_choice) == [4, 2, 3]
expect totals(:points) == [8, 11, 8]

test "a candidate who is exactly at the edge of a voter's reach is approved of" {
  expect totals(:approval, reach: 20) == [4, 2, 5]
  expect totals(:approval, reach: 19) == [4, 2, 3]
}

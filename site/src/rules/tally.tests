fn tally_of(totals: [Int]) -> Tally {
  Tally { scores: List.filled_by(totals.size, i => Score { name: Name.all[i], total: totals[i] }) }
}

test "the earlier name wins a tie for first, and survives a tie for last" {
  tally = tally_of([2, 7, 2, 7, 3])
  expect tally.leader().name == :ben and tally.runner_up()?.name == :dev
  expect tally.trailer().name == :cleo
  expect tally.names_on(7) == [:ben, :dev]
}

expect tally_of([9]).runner_up() is none

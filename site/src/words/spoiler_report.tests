import ../rules/samples { on_a_line }
import ../rules/spoilers

test "a recount that's settled by the alphabet says so" {
  election = on_a_line([(10, 3), (90, 4), (30, 1)], [10, 90, 30])
  report = found(:plurality, election, spoilers.find(:plurality, election)[0])
  expect report.starts_with("Cleo is a spoiler.")
  expect report.contains(
    "to Ben’s 4. In that recount, Ada and Ben tie for first, with 4 votes each."
  )
}

test "a tie that clears one loser is announced, though another is a spoiler" {
  // Without Ben it's Ada 4, Cleo 4. Without Cleo it's Ada 3, Ben 5.
  election = on_a_line([(10, 3), (35, 1), (60, 2), (80, 2)], [10, 50, 80])
  expect spoilers.find(:plurality, election).map(it => it.name) == [:cleo]
  notices = ties_in_other_recounts(:plurality, election)
  expect notices.size == 1
  expect notices[0].starts_with("If Ben withdraws, Ada and Cleo tie for first, with 4 votes each.")
}

test "a tie for last in a runoff's recount is announced, though the winner is the same" {
  election = on_a_line([(10, 4), (50, 4), (80, 5), (100, 1)], [10, 50, 80, 100])
  expect ties_in_other_recounts(:runoff, election).any(
    it => it.starts_with(
      "If Dev withdraws, Ada and Ben tie for last in round 1, with 4 votes each."
    )
  )
}

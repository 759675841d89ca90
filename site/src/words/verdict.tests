import ../rules/samples { on_a_line }

test "each method tells its own story of the same nine voters" {
  election = on_a_line([(10, 4), (60, 2), (80, 3)], [10, 50, 80])
  expect Method.all.map(method => verdict(method, election)) == [
    "Ada wins with 4 of the 9 votes, although 5 members wanted someone else.",
    "Round 1 drops Ben, passing 2 votes to Cleo. Cleo wins with 5 of the 9 votes in round 2.",
    "Ben wins with 11 points: 2 × 2 for coming first and 7 × 1 for coming second.",
    "Cleo wins with the approval of 5 of the 9 members.",
    "Ben wins every match: 5–4 against Ada and 6–3 against Cleo.",
  ]
}

test "a majority, a blank ballot and a lone candidate each get their own words" {
  election = on_a_line([(10, 4), (90, 1)], [10, 50])
  expect verdict(:plurality, election) == "Ada wins with 4 of the 5 votes, an outright majority."
  expect verdict(:runoff, election).ends_with("at the first count, so nobody has to be dropped.")
  expect verdict(:approval, election).ends_with("inside 20 paces, 1 member left the ballot blank.")
  expect verdict(:points, election.without(:ada)) == "Ben wins unopposed."
}

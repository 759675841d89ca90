import ./election { Candidate }
import ./point { Point }
import ./samples { on_a_line }

fn totals(method: Method, election: Election) -> List<List<Int>> {
  method.counts(election).map(it => it.tally().scores.map(score => score.total))
}

test "nine voters elect three different candidates" {
  election = on_a_line([(10, 4), (60, 2), (80, 3)], [10, 50, 80])
  expect Method.all.map(method => method.winner(election)) == [:ada, :cleo, :ben, :cleo, :ben]
  expect totals(:runoff, election) == [[4, 2, 3], [4, 5]]
  expect totals(:head_to_head, election) == [[4, 5], [4, 5], [6, 3]]
  expect matches.circle(election) is none
}

test "a runoff stops at more than half, and not at exactly half" {
  expect totals(:runoff, on_a_line([(10, 4), (50, 1), (80, 2)], [10, 50, 80])) == [[4, 1, 2]]
  expect totals(:runoff, on_a_line([(10, 3), (50, 1), (80, 2)], [10, 50, 80]))
    == [[3, 1, 2], [3, 3]]
}

test "a lone candidate wins by every method, even with no voters" {
  for method in Method.all { expect method.winner(on_a_line([], [10])) == :ada }
}

test "majorities can go round in a circle" {
  election = Election {
    voters: [Point(20, 0), Point(50, 20), Point(20, 35)],
    candidates: [
      Candidate { name: :ada, at: Point(0, 0) },
      Candidate { name: :ben, at: Point(60, 0) },
      Candidate { name: :cleo, at: Point(30, 52) },
    ],
    reach: 20,
  }

  expect totals(:head_to_head, election) == [[2, 1], [1, 2], [2, 1]]
  expect matches.circle(election) is not none
  expect Method.head_to_head.winner(election) == :ada
}

test "a draw is half a win for each, and a recount with no draw is in wins again" {
  // Ada draws with Ben, and both beat Cleo.
  election = on_a_line([(10, 2), (40, 1), (80, 1)], [10, 50, 80])
  expect totals(:head_to_head, election) == [[2, 2], [3, 1], [3, 1]]
  expect matches.standings(election).scores.map(it => it.total) == [3, 3, 0]
  expect matches.standings(election.without(:ada)).scores.map(it => it.total) == [1, 0]
}

// Where the candidates stand before the reader moves them.
import ../rules/lineup { Lineup }
import ../rules/method { Method }
import ../rules/point { Point }
import ../rules/ties

pub fn opening() -> Lineup { Lineup([Point(32, 19), Point(63, 62), Point(75, 50)]) }

// In each of these, the new method elects someone whom no earlier method does.
pub table introducing(method: Method) -> Lineup {
  :plurality    => Lineup([Point(35, 35), Point(70, 36), Point(68, 69)])
  :runoff       => Lineup([Point(31, 36), Point(68, 34), Point(54, 29), Point(65, 65)])
  :points       => Lineup([Point(33, 21), Point(79, 50), Point(50, 64), Point(47, 29)])
  :approval     => Lineup([Point(50, 28), Point(72, 54), Point(32, 38)])
  :head_to_head => Lineup([Point(38, 53), Point(58, 25), Point(30, 36), Point(78, 49)])
}

// Each method elects a different one of these.
pub fn finale() -> Lineup {
  Lineup([Point(68, 11), Point(82, 62), Point(18, 44), Point(10, 25), Point(26, 61)])
}

test "each chapter opens on a new winner, with no tie to explain" {
  for i, method in Method.all {
    election = introducing(method).election()
    for earlier in Method.all[..i] { expect earlier.winner(election) != method.winner(election) }
    totals = method.tally(election)
    expect totals.names_on(totals.leader().total).size == 1

    // A guess is still judged by this lineup once it has left the screen, along with its notices.
    expect ties.in_count(method, election).is_empty()
    expect not election.voters.any(voter => ties.is_torn(election, voter))
  }
}

// Every place where the alphabet, and not the voters, had to decide something.
import ./count { first_choices }
import ./election { Election, Name }
import ./method { Method }
import ./point { Point }
import ./runoff
import ./tally { Score, Tally }

// `picked` wins a tie for first, or is dropped after a tie for last.
pub data Tie { names: List<Name>, total: Int, picked: Name }

fn tie_with(tally: Tally, picked: Score) -> Tie? {
  claim (result is not none) == is_shared(tally, picked)
  claim if result is some(tie) {
    tie.picked == picked.name
      and tie.total == picked.total
      and tie.names == tally.names_on(picked.total)
  }

  names = tally.names_on(picked.total)
  if names.all(name => name == picked.name) { return none }
  Tie { names, total: picked.total, picked: picked.name }
}

spec fn is_shared(tally: Tally, score: Score) -> Bool {
  any other in tally.scores { other.name != score.name and other.total == score.total }
}

pub fn for_first(method: Method, election: Election) -> Tie? {
  claim (result is not none) == is_shared(method.tally(election), method.tally(election).leader())
  claim if result is some(tie) { tie.picked == method.winner(election) }

  totals = method.tally(election)
  tie_with(totals, totals.leader())
}

// The tie over who's dropped after this round of a runoff.
pub fn for_last(round: Election) -> Tie? {
  spec counted = first_choices(round).tally()
  claim (result is not none) == is_shared(counted, counted.trailer())
  claim if result is some(tie) { tie.picked == runoff.dropped_after(round) }

  totals = first_choices(round).tally()
  tie_with(totals, totals.trailer())
}

// Whether this voter is exactly as near to one candidate as to another.
pub fn is_torn(election: Election, voter: Point) -> Bool {
  election.candidates.any(
    one => election.candidates.any(
      other => one.name != other.name
        and voter.squared_distance(one.at) == voter.squared_distance(other.at)
    )
  )
}

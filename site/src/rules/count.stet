// One pass through the ballots. Every method is made of one or more of these, and the dots on the
// map, the bars and the worksheet are all drawn from the same marks.
import ./election { Candidate, Election }
import ./point { Point }
import ./tally { Score, Tally }

pub type Marking = first_choice | points | approval

pub data Count { election: Election, marking: Marking }

// What one voter's ballot adds to one candidate's total.
pub fn Count.marks(self, voter: Point, candidate: Candidate) -> Int {
  match @marking {
    :first_choice => Int(@election.favorite(voter) == candidate)
    :points => @election.rivals_below(voter, candidate)
    :approval => Int(@election.approves(voter, candidate))
  }
}

pub fn Count.total(self, candidate: Candidate) -> Int {
  claim result == @election.voters.sum(voter => @marks(voter, candidate))

  voters = @election.voters
  match @marking {
    :first_choice => voters.count(voter => @election.favorite(voter) == candidate)
    :points => voters.sum(voter => @election.rivals_below(voter, candidate))
    :approval => voters.count(voter => @election.approves(voter, candidate))
  }
}

pub fn Count.tally(self) -> Tally {
  claim result.scores.size == @election.candidates.size
  claim every i, candidate in @election.candidates {
    result.scores[i].name == candidate.name and result.scores[i].total == @total(candidate)
  }

  Tally { scores: @election.candidates.map(it => Score { name: it.name, total: @total(it) }) }
}

pub fn first_choices(election: Election) -> Count { Count { election, marking: :first_choice } }

// No first choice is lost, and none is counted twice.
pub proof fn everyone_votes_once(election: Election) {
  claim election.candidates.sum(it => first_choices(election).total(it)) == election.voters.size

  candidates = election.candidates

  // Adding the marks up by candidate gives the same answer as adding them up by voter.
  sum_by_rows_or_columns(
    candidates,
    election.voters,
    (it, voter) => Int(election.favorite(voter) == it),
    it => first_choices(election).total(it),
    _ => 1,
  )
}

// One pass through the ballots. Every method is made of one or more of these, and the dots on the
// map, the bars and the worksheet are all drawn from the same marks.
import ./election { Candidate, Election, Name, prefers }
import ./point { Point }
import ./tally { Score, Tally }

pub type Marking = first_choice | points | approval

pub data Count { election: Election, marking: Marking }

// What one voter's ballot adds to one candidate's total.
pub fn Count.marks(self, voter: Point, candidate: Candidate) -> Int {
  claim 0 <= result <= Name.all.size

  match @marking {
    :first_choice => Int(@election.favorite(voter) == candidate)
    :points => @election.rivals_below(voter, candidate)
    :approval => Int(@election.approves(voter, candidate))
  }
}

pub fn Count.total(self, candidate: Candidate) -> Int {
  claim result == @election.voters.sum(voter => @marks(voter, candidate))
  claim 0 <= result <= @election.voters.size * Name.all.size

  voters = @election.voters
  match @marking {
    :first_choice => voters.count(voter => @election.favorite(voter) == candidate)
    :points => voters.sum(voter => @election.rivals_below(voter, candidate))
    :approval => voters.count(voter => @election.approves(voter, candidate))
  }
}

pub fn Count.tally(self) -> Tally {
  claim result.scores.size == @election.candidates.size
  claim every i, candidate in @election.candidates {
    result.scores[i].name == candidate.name and result.scores[i].total == @total(candidate)
  }

  Tally { scores: @election.candidates.map(it => Score { name: it.name, total: @total(it) }) }
}

pub fn first_choices(election: Election) -> Count { Count { election, marking: :first_choice } }

// The top name on a ballot gets its vote, and each name gets a point for each one after it.
pub proof fn marks_follow_the_ranking(election: Election, voter: Point, place: Int) {
  require 0 <= place < election.candidates.size

  spec ballot = election.ranking(voter)
  claim Count { election, marking: :first_choice }.marks(voter, ballot[place]) == Int(place == 0)
  claim Count { election, marking: :points }.marks(voter, ballot[place]) == ballot.size - 1 - place

  prove election.favorite(voter) == ballot[0]

  named = ballot[place]
  prove election.rivals_below(voter, named) == ballot.count(it => prefers(voter, named, it))
  prove ballot[..place + 1].count(it => prefers(voter, named, it)) == 0
  prove ballot[place + 1..].count(it => prefers(voter, named, it)) == ballot.size - 1 - place
}

pub proof fn one_tick_within_reach(election: Election, voter: Point, candidate: Candidate) {
  claim Count { election, marking: :approval }.marks(voter, candidate)
    == if voter.squared_distance(candidate.at) > election.reach * election.reach { 0 } else { 1 }
}

// No first choice is lost, and none is counted twice.
pub proof fn everyone_votes_once(election: Election) {
  claim election.candidates.sum(it => first_choices(election).total(it)) == election.voters.size

  candidates = election.candidates

  // Adding the marks up by candidate gives the same answer as adding them up by voter.
  sum_by_rows_or_columns(
    candidates,
    election.voters,
    (it, voter) => Int(election.favorite(voter) == it),
    it => first_choices(election).total(it),
    _ => 1,
  )
}

// Sorts the ballots into piles of identical ones, as a teller would, so that a count can be checked
// with a few small sums.
import ./club { Member }
import ./count { Count, Marking }
import ./election { Election, Name }

pub data Pile { ballot: List<Name>, members: List<Member> }

// A ballot is a ranking, or for approval, the names that are ticked.
fn ballot_of(member: Member, election: Election, marking: Marking) -> List<Name> {
  written = if marking == :approval {
    election.candidates.filter(it => election.approves(member.at, it))
  } else {
    election.ranking(member.at)
  }

  written.map(it => it.name)
}

pub fn sort(election: Election, marking: Marking) -> List<Pile> {
  club.members
    .group_by(member => ballot_of(member, election, marking))
    .map((ballot, members) => Pile { ballot, members })
    .sorted_by(pile => pile.ballot.map(name => Int(name)))
}

// What the whole pile adds to the total of each candidate in a count.
pub fn Pile.marks(self, count: Count) -> List<Int> {
  count.election.candidates.map(it => @members.sum(member => count.marks(member.at, it)))
}

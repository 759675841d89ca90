// Sorts the ballots into piles of identical ones, as a teller would, so that a count can be checked
// with a few small sums.
import ./club { Member }
import ./count { Count, Marking }
import ./election { Candidate, Election, Name }

must not panic

pub data Pile { ballot: List<Name>, members: List<Member> }

// A ballot is a ranking, or for approval, the names that are ticked.
pub fn ballot_of(member: Member, election: Election, marking: Marking) -> List<Name> {
  claim never panics
  claim if marking == :approval {
    every it in election.candidates { result.has(it.name) == election.approves(member.at, it) }
  } else {
    result.size == election.candidates.size
      and every place, it in election.ranking(member.at) { result[place] == it.name }
  }

  written = if marking == :approval {
    election.candidates.filter(it => election.approves(member.at, it))
  } else {
    election.ranking(member.at)
  }

  written.map(it => it.name)
}

pub fn sort(members: [Member], election: Election, marking: Marking) -> List<Pile> {
  // A pile has just the members who cast its ballot, and every member is in one.
  claim every pile in result {
    pile.members.size > 0 and every member in pile.members {
      members.has(member) and ballot_of(member, election, marking) == pile.ballot
    }
  }

  claim every member in members {
    any pile in result { pile.members.has(member) }
  }

  claim every later in 0..result.size {
    every earlier in 0..later { result[earlier].ballot != result[later].ballot }
  }

  // Each column of the worksheet adds up to the total at its foot.
  claim result.sum(pile => pile.members.size) == members.size
  claim every count: Count {
    every candidate: Candidate {
      result.sum(pile => pile.marks(count, candidate))
        == members.sum(member => count.marks(member.at, candidate))
    }
  }

  groups = members.group_by(member => ballot_of(member, election, marking))
  piles = groups.map((ballot, group) => Pile { ballot, members: group })

  // Each pile is one group, and each member is in the group for their ballot.
  prove every i, entry in groups.entry_list() {
    piles[i].ballot == entry.key and piles[i].members == entry.value
  }

  prove every member in members {
    groups.get(ballot_of(member, election, marking)) is some(group) and group.has(member)
  }

  prove every i, one in piles {
    every j, other in piles { i == j or one.ballot != other.ballot }
  }

  // A sum over the members can be taken group by group.
  prove piles.sum(pile => pile.members.size) == members.size by {
    sum_by_groups(members, it => ballot_of(it, election, marking), groups, _ => 1)
  }

  prove every count: Count {
    every candidate: Candidate {
      piles.sum(pile => pile.marks(count, candidate))
        == members.sum(member => count.marks(member.at, candidate))
    }
  } by {
    sum_by_groups(
      members,
      it => ballot_of(it, election, marking),
      groups,
      it => count.marks(it.at, candidate),
    )
  }

  piles.sorted_by(pile => pile.ballot.map(name => Int(name)))
}

// What the whole pile adds to a candidate's total in a count.
pub fn Pile.marks(self, count: Count, candidate: Candidate) -> Int {
  @members.sum(member => count.marks(member.at, candidate))
}

// The runoff: drop whoever is last and count again, until somebody has more than half.
import ./count { first_choices }
import ./election { Candidate, Election, Name }

pub spec fn votes_for(round: Election, candidate: Candidate) -> Int {
  round.voters.count(voter => round.favorite(voter) == candidate)
}

pub fn has_majority(round: Election) -> Bool {
  claim result == any it in round.candidates { votes_for(round, it) * 2 > round.voters.size }

  first_choices(round).tally().leader().total * 2 > round.voters.size
}

// If the last two are level, the tie rule picks one without another round.
fn is_decided(round: Election) -> Bool { has_majority(round) or round.candidates.size <= 2 }

pub fn dropped_after(round: Election) -> Name {
  // Nobody has fewer votes, and nobody with as few is later in the alphabet.
  claim any dropped in round.candidates {
    dropped.name == result and every rival in round.candidates {
      votes_for(round, dropped) + Int(result.is_before(rival.name)) <= votes_for(round, rival)
    }
  }

  first_choices(round).tally().trailer().name
}

// Each round is the same election, among the candidates who are left.
pub fn rounds(election: Election) -> List<Election> {
  claim result.size >= 1 and result[0] == election
  claim every i in 1..result.size {
    not has_majority(result[i - 1])
      and result[i - 1].candidates.size > 2
      and result[i] == result[i - 1].without(dropped_after(result[i - 1]))
  }

  claim has_majority(result[result.size - 1]) or result[result.size - 1].candidates.size <= 2
  claim every round in result { round.candidates.size >= min(2, election.candidates.size) }
  claim every round in result { round.voters == election.voters }
  claim every round in result {
    every it in round.candidates { election.candidates.has(it) }
  }

  var held: List<Election> = [election]
  loop {
    decreases held[held.size - 1].candidates.size

    latest = held[held.size - 1]
    if is_decided(latest) { return held }
    held.push(latest.without(dropped_after(latest)))
  }
}

pub fn last_round(election: Election) -> Election {
  claim result == rounds(election).last()

  held = rounds(election)
  held[held.size - 1]
}

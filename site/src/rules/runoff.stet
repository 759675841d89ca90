// The runoff: drop whoever is last and count again, until somebody has more than half.
import ./count { first_choices }
import ./election { Election, Name }

pub fn has_majority(round: Election) -> Bool {
  first_choices(round).tally().leader().total * 2 > round.voters.size
}

// If the last two are level, the tie rule picks one without another round.
fn is_decided(round: Election) -> Bool { has_majority(round) or round.candidates.size <= 2 }

pub fn dropped_after(round: Election) -> Name { first_choices(round).tally().trailer().name }

// Each round is the same election, among the candidates who are left.
pub fn rounds(election: Election) -> List<Election> {
  claim result.size >= 1 and result[0] == election
  claim every i in 1..result.size {
    not is_decided(result[i - 1])
      and result[i] == result[i - 1].without(dropped_after(result[i - 1]))
  }

  claim is_decided(result[result.size - 1])
  claim every round in result { round.voters == election.voters }
  claim every round in result {
    every it in round.candidates { election.candidates.has(it) }
  }

  var held: List<Election> = [election]
  loop {
    latest = held[held.size - 1]
    if is_decided(latest) { return held }
    held.push(latest.without(dropped_after(latest)))
  }
}

pub fn last_round(election: Election) -> Election {
  held = rounds(election)
  held[held.size - 1]
}

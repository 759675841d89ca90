// Head-to-head: every pair of candidates meets alone, and the most matches won takes it.
import ./election { Candidate, Election, prefers }
import ./tally { Score, Tally }

// How many voters would rather have `one` than `other`.
pub fn support(election: Election, one: Candidate, other: Candidate) -> Int {
  election.voters.count(voter => prefers(voter, one, other))
}

// Nobody wins a drawn match, which takes an even number of voters.
pub fn beats(election: Election, one: Candidate, other: Candidate) -> Bool {
  support(election, one, other) * 2 > election.voters.size
}

pub fn wins(election: Election, candidate: Candidate) -> Int {
  election.candidates.count(rival => beats(election, candidate, rival))
}

pub fn standings(election: Election) -> Tally {
  claim result.scores.size == election.candidates.size
  claim every i, candidate in election.candidates {
    result.scores[i].name == candidate.name and result.scores[i].total == wins(election, candidate)
  }

  Tally {
    scores: election.candidates.map(it => Score { name: it.name, total: wins(election, it) }),
  }
}

// Each match is the same election, with just two candidates.
pub fn all(election: Election) -> List<Election> {
  claim every it in result { it.voters == election.voters and it.candidates.size == 2 }

  var found = List<Election>()
  for one in election.candidates {
    for other in election.candidates {
      if one.name.is_before(other.name) {
        found.push(Election { ..election, candidates: [one, other] })
      }
    }
  }

  found
}

// Finds three candidates who each beat the next, as in rock, paper, scissors.
pub fn circle(election: Election) -> (Candidate, Candidate, Candidate)? {
  claim if result is some((a, b, c)) { is_circle(election, a, b, c) }

  for a in election.candidates {
    for b in election.candidates {
      if election.candidates.first_where(c => is_circle(election, a, b, c)) is some(third) {
        return (a, b, third)
      }
    }
  }

  none
}

fn is_circle(election: Election, a: Candidate, b: Candidate, c: Candidate) -> Bool {
  beats(election, a, b) and beats(election, b, c) and beats(election, c, a)
}

// Every voter takes exactly one side of a match.
pub proof fn everyone_takes_a_side(election: Election, one: Candidate, other: Candidate) {
  require one.name != other.name
  claim support(election, one, other) + support(election, other, one) == election.voters.size
}

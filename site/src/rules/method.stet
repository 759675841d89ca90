// The five ways to turn one election into a winner.
import ./count { Count, Marking, first_choices }
import ./election { Candidate, Election, Name }
import ./matches
import ./runoff
import ./tally { Tally }

pub table Method | marking: Marking {
  plurality      | :first_choice
  runoff         | :first_choice
  points         | :points
  approval       | :approval
  head_to_head   | :first_choice
}

// Each pass through the ballots that the method takes.
pub fn Method.counts(self, election: Election) -> List<Count> {
  claim every it in result { it.election.voters == election.voters }
  claim every it in result {
    (it.marking == :points) == (self == :points)
      and (it.marking == :approval) == (self == :approval)
  }

  claim every it in result {
    every candidate in it.election.candidates { election.candidates.has(candidate) }
  }

  claim match self {
    :runoff => are_counts_of(result, runoff.rounds(election))
    :head_to_head => are_counts_of(result, matches.all(election))
    else => result.size == 1 and result[0].election == election
  }

  passes: List<Election> = match self {
    :runoff => runoff.rounds(election)
    :head_to_head => matches.all(election)
    else => [election]
  }

  passes.map(pass => Count { election: pass, marking: @marking })
}

spec fn are_counts_of(counts: [Count], passes: [Election]) -> Bool {
  counts.size == passes.size and every i, pass in passes { counts[i].election == pass }
}

// Who is still in it when the winner is declared.
pub spec fn Method.at_the_end(self, election: Election) -> Election {
  if self == :runoff { runoff.last_round(election) } else { election }
}

// A candidate's total, as the essay defines it.
pub spec fn Method.score(self, election: Election, candidate: Candidate) -> Int {
  match self {
    :plurality | :runoff => election.voters.count(voter => election.favorite(voter) == candidate)
    :points => election.voters.sum(voter => election.rivals_below(voter, candidate))
    :approval => election.voters.count(voter => election.approves(voter, candidate))
    :head_to_head => matches.score(election, candidate)
  }
}

// The totals that decide it.
pub fn Method.tally(self, election: Election) -> Tally {
  claim every score in result.scores { election.is_standing(score.name) }

  spec last = @at_the_end(election)
  claim result.scores.size == last.candidates.size
  claim every i, candidate in last.candidates {
    result.scores[i].name == candidate.name and result.scores[i].total == @score(last, candidate)
  }

  match self {
    :runoff => first_choices(runoff.last_round(election)).tally()
    :head_to_head => matches.standings(election)
    else => Count { election, marking: @marking }.tally()
  }
}

pub fn Method.winner(self, election: Election) -> Name {
  claim election.is_standing(result)

  // Nobody has a higher total, and nobody with the same total is earlier in the alphabet.
  spec last = @at_the_end(election)
  claim any elected in last.candidates {
    elected.name == result and every rival in last.candidates {
      @score(last, rival) + Int(rival.name.is_before(result)) <= @score(last, elected)
    }
  }

  @tally(election).leader().name
}

// The five ways to turn one election into a winner.
import ./count { Count, Marking, first_choices }
import ./election { Election, Name }
import ./matches
import ./runoff
import ./tally { Tally }

pub table Method | marking: Marking {
  plurality      | :first_choice
  runoff         | :first_choice
  points         | :points
  approval       | :approval
  head_to_head   | :first_choice
}

// Each pass through the ballots that the method takes.
pub fn Method.counts(self, election: Election) -> List<Count> {
  claim every it in result { it.election.voters == election.voters }

  passes: List<Election> = match self {
    :runoff => runoff.rounds(election)
    :head_to_head => matches.all(election)
    else => [election]
  }

  passes.map(pass => Count { election: pass, marking: @marking })
}

// The totals that decide it.
pub fn Method.tally(self, election: Election) -> Tally {
  claim every score in result.scores { election.is_standing(score.name) }

  match self {
    :runoff => first_choices(runoff.last_round(election)).tally()
    :head_to_head => matches.standings(election)
    else => Count { election, marking: @marking }.tally()
  }
}

pub fn Method.winner(self, election: Election) -> Name {
  claim election.is_standing(result)

  @tally(election).leader().name
}

// Spoilers: losers whose withdrawal would change the result.
import ./election { Election, Name }
import ./method { Method }

// Only this file can make one, so the essay can't name a spoiler that no recount has found.
pub type Spoiler { pub readonly key name: Name, pub readonly winner_without: Name }

pub fn find(method: Method, election: Election) -> List<Spoiler> {
  spec elected = method.winner(election)

  // Nobody is called a spoiler unless they stood, they lost, and a recount came out differently.
  claim every spoiler in result {
    election.is_standing(spoiler.name)
      and spoiler.name != elected
      and spoiler.winner_without == method.winner(election.without(spoiler.name))
      and spoiler.winner_without != elected
  }

  // It takes three to have a spoiler.
  claim result.is_empty() or election.candidates.size >= 3

  // Nobody like that is missed.
  claim every loser in election.candidates {
    if loser.name != elected and method.winner(election.without(loser.name)) != elected {
      any spoiler in result { spoiler.name == loser.name }
    }
  }

  var found = List<Spoiler>()
  for it in recounts(method, election) {
    if it.changes_winner {
      found.push(Spoiler { name: it.without, winner_without: it.winner })
    }
  }

  found
}

// The losers who aren't spoilers.
pub fn cleared(method: Method, election: Election) -> List<Name> {
  spec elected = method.winner(election)
  claim result.is_empty() or election.candidates.size >= 2
  claim every name in result {
    election.is_standing(name)
      and name != elected
      and method.winner(election.without(name)) == elected
  }

  claim every loser in election.candidates {
    if loser.name != elected and method.winner(election.without(loser.name)) == elected {
      result.has(loser.name)
    }
  }

  recounts(method, election).filter(it => not it.changes_winner).map(it => it.without)
}

data Recount { without: Name, winner: Name, changes_winner: Bool }

// One for each loser, in alphabetical order.
fn recounts(method: Method, election: Election) -> List<Recount> {
  claim every it in result {
    election.candidates.size >= (if it.changes_winner { 3 } else { 2 })
      and election.is_standing(it.without)
      and it.without != method.winner(election)
      and it.winner == method.winner(election.without(it.without))
      and it.changes_winner == (it.winner != method.winner(election))
  }

  claim every loser in election.candidates {
    if loser.name != method.winner(election) {
      any it in result { it.without == loser.name }
    }
  }

  elected = method.winner(election)
  var held = List<Recount>()
  for candidate in election.candidates {
    if candidate.name == elected { continue }
    winner = method.winner(election.without(candidate.name))
    held.push(Recount { without: candidate.name, winner, changes_winner: winner != elected })
  }

  held
}

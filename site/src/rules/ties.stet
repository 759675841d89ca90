// Every place where the alphabet, and not the voters, had to decide something.
import ./count { first_choices }
import ./election { Election, Name, prefers }
import ./method { Method }
import ./point { Point }
import ./runoff
import ./tally { Score, Tally }

// `picked` wins a tie for first, or is dropped after a tie for last.
pub data Tie { names: List<Name>, total: Int, picked: Name }

// A tie that a count had to settle. Rounds are numbered from 1.
pub type Ruling = elects(Tie) | drops(tie: Tie, round: Int)

pub fn tie_with(tally: Tally, picked: Score) -> Tie? {
  claim (result is not none) == is_shared(tally, picked)
  claim if result is some(tie) {
    tie.picked == picked.name
      and tie.total == picked.total
      and tie.names == tally.names_on(picked.total)
  }

  names = tally.names_on(picked.total)
  if names.all(name => name == picked.name) { return none }
  Tie { names, total: picked.total, picked: picked.name }
}

spec fn is_shared(tally: Tally, score: Score) -> Bool {
  any other in tally.scores { other.name != score.name and other.total == score.total }
}

pub fn for_first(method: Method, election: Election) -> Tie? {
  claim (result is not none) == is_shared(method.tally(election), method.tally(election).leader())
  claim if result is some(tie) {
    tie.picked == method.winner(election)
      and tie.total == method.tally(election).leader().total
      and tie.names == method.tally(election).names_on(tie.total)
  }

  totals = method.tally(election)
  tie_with(totals, totals.leader())
}

// The tie over who's dropped after this round of a runoff.
pub fn for_last(round: Election) -> Tie? {
  spec counted = first_choices(round).tally()
  claim (result is not none) == is_shared(counted, counted.trailer())
  claim if result is some(tie) {
    tie.picked == runoff.dropped_after(round)
      and tie.total == counted.trailer().total
      and tie.names == counted.names_on(tie.total)
  }

  totals = first_choices(round).tally()
  tie_with(totals, totals.trailer())
}

// The ties on the way to a method's winner, in the order that they come up.
pub fn in_count(method: Method, election: Election) -> List<Ruling> {
  claim if for_first(method, election) is some(tie) { result.has(:elects(tie)) }

  spec rounds = runoff.rounds(election)
  claim every number in 1..rounds.size {
    if method == :runoff and for_last(rounds[number - 1]) is some(tie) {
      result.has(:drops(tie, number))
    }
  }

  // No tie is made up.
  claim every ruling in result {
    match ruling {
      :elects(tie) => for_first(method, election) == tie
      :drops(tie, number) =>
        method == :runoff and 1 <= number < rounds.size and for_last(rounds[number - 1]) == tie
    }
  }

  var rulings = if method == :runoff { in_rounds(runoff.rounds(election)) } else { List<Ruling>() }
  if for_first(method, election) is some(tie) { rulings.push(:elects(tie)) }
  rulings
}

// Nobody is dropped after the last round.
pub fn in_rounds(rounds: [Election]) -> List<Ruling> {
  claim every number in 1..rounds.size {
    if for_last(rounds[number - 1]) is some(tie) { result.has(:drops(tie, number)) }
  }

  claim every ruling in result {
    ruling is :drops(tie, number)
      and 1 <= number < rounds.size
      and for_last(rounds[number - 1]) == tie
  }

  var rulings = List<Ruling>()
  for number in 1..rounds.size {
    if for_last(rounds[number - 1]) is some(tie) { rulings.push(:drops(tie, number)) }
  }

  rulings
}

// Whether this voter is exactly as near to one candidate as to another.
pub fn is_torn(election: Election, voter: Point) -> Bool {
  // That's just when the voter ranks somebody above a rival who's no farther away.
  claim result == any one in election.candidates {
    any other in election.candidates {
      prefers(voter, one, other)
        and voter.squared_distance(other.at) <= voter.squared_distance(one.at)
    }
  }

  election.candidates.any(
    one => election.candidates.any(
      other => one.name != other.name
        and voter.squared_distance(one.at) == voter.squared_distance(other.at)
    )
  )
}

// Head-to-head: every pair of candidates meets alone, and the most matches won takes it. A draw is
// half a win for each.
import ./count { first_choices }
import ./election { Candidate, Election, prefers }
import ./tally { Score, Tally }

// How many voters would rather have `one` than `other`.
pub fn support(election: Election, one: Candidate, other: Candidate) -> Int {
  election.voters.count(voter => prefers(voter, one, other))
}

// Nobody wins a drawn match, which takes an even number of voters.
pub fn beats(election: Election, one: Candidate, other: Candidate) -> Bool {
  support(election, one, other) * 2 > election.voters.size
}

pub fn wins(election: Election, candidate: Candidate) -> Int {
  election.candidates.count(rival => beats(election, candidate, rival))
}

pub fn is_drawn(election: Election, one: Candidate, other: Candidate) -> Bool {
  claim result
    == (one.name != other.name and support(election, one, other) * 2 == election.voters.size)

  // An odd number can't split evenly, which saves the shading a count.
  election.voters.size % 2 == 0
    and one.name != other.name
    and support(election, one, other) * 2 == election.voters.size
}

pub fn draws(election: Election, candidate: Candidate) -> Int {
  election.candidates.count(rival => is_drawn(election, candidate, rival))
}

pub fn has_draw(election: Election) -> Bool {
  election.candidates.any(one => election.candidates.any(other => is_drawn(election, one, other)))
}

// To keep whole numbers, a count with a draw is in match points: 2 for a win and 1 for a draw.
pub fn worth_of_a_win(election: Election) -> Int {
  if has_draw(election) { 2 } else { 1 }
}

pub spec fn score(election: Election, candidate: Candidate) -> Int {
  if has_draw(election) {
    2 * wins(election, candidate) + draws(election, candidate)
  } else {
    wins(election, candidate)
  }
}

pub fn standings(election: Election) -> Tally {
  claim result.scores.size == election.candidates.size
  claim every i, candidate in election.candidates {
    result.scores[i].name == candidate.name and result.scores[i].total == score(election, candidate)
  }

  worth = worth_of_a_win(election)
  Tally {
    scores: election.candidates.map(it => Score {
      name: it.name,
      total: worth * wins(election, it) + draws(election, it),
    }),
  }
}

// Each match is the same election, with just two candidates.
pub fn all(election: Election) -> List<Election> {
  claim every it in result { it.voters == election.voters and it.candidates.size == 2 }
  claim every it in result {
    election.candidates.has(it.candidates[0]) and election.candidates.has(it.candidates[1])
  }

  // Every pair meets, and only once. A match has its two names in alphabetical order.
  claim every one in election.candidates {
    every other in election.candidates {
      if one.name.is_before(other.name) {
        any it in result { is_between(it, one, other) }
      }
    }
  }

  claim every later in 0..result.size {
    every earlier in 0..later {
      not is_between(result[earlier], result[later].candidates[0], result[later].candidates[1])
    }
  }

  var found = List<Election>()
  for one in election.candidates {
    for other in election.candidates {
      if one.name.is_before(other.name) {
        found.push(Election { ..election, candidates: [one, other] })
      }
    }
  }

  found
}

pub fn drawn(election: Election) -> List<Election> {
  claim every it in result {
    all(election).has(it) and is_drawn(election, it.candidates[0], it.candidates[1])
  }

  claim every one in election.candidates {
    every other in election.candidates {
      if one.name.is_before(other.name) and is_drawn(election, one, other) {
        any it in result { is_between(it, one, other) }
      }
    }
  }

  claim result.is_empty() != has_draw(election)

  // A match is listed only once, and is drawn from both sides or from neither.
  prove every one in election.candidates {
    every other in election.candidates {
      is_drawn(election, one, other) == is_drawn(election, other, one)
    }
  } by {
    if one.name != other.name { everyone_takes_a_side(election, one, other) }
  }

  all(election).filter(bout => is_drawn(election, bout.candidates[0], bout.candidates[1]))
}

spec fn is_between(bout: Election, one: Candidate, other: Candidate) -> Bool {
  bout.candidates.size == 2 and bout.candidates[0] == one and bout.candidates[1] == other
}

// Finds three candidates who each beat the next, as in rock, paper, scissors, beginning with the
// winner. Of several, it takes the one whose second name, and then third, is earliest.
pub fn circle(election: Election) -> (Candidate, Candidate, Candidate)? {
  spec first = election.candidate(standings(election).leader().name)
  claim if result is some((a, b, c)) {
    beats(election, a, b) and beats(election, b, c) and beats(election, c, a)
  }

  claim if result is some((a, b, c)) {
    a == first and election.candidates.has(b) and election.candidates.has(c)
  }

  claim every second in election.candidates {
    every third in election.candidates {
      if beats(election, first, second)
          and beats(election, second, third)
          and beats(election, third, first) {
        result is some((_, b, c))
          and (b.name.is_before(second.name) or (b == second and not third.name.is_before(c.name)))
      }
    }
  }

  winner = election.candidate(standings(election).leader().name)
  for b in election.candidates {
    if election.candidates.first_where(c => is_circle(election, winner, b, c)) is some(c) {
      return (winner, b, c)
    }
  }

  none
}

fn is_circle(election: Election, a: Candidate, b: Candidate, c: Candidate) -> Bool {
  beats(election, a, b) and beats(election, b, c) and beats(election, c, a)
}

// Every voter takes exactly one side of a match.
pub proof fn everyone_takes_a_side(election: Election, one: Candidate, other: Candidate) {
  require one.name != other.name
  claim support(election, one, other) + support(election, other, one) == election.voters.size
}

// The figures that are shown for a match are the ones that decide it.
pub proof fn the_higher_figure_wins(election: Election, bout: Election, side: Int) {
  require bout.voters == election.voters and bout.candidates.size == 2 and 0 <= side <= 1

  spec one = bout.candidates[side]
  spec other = bout.candidates[1 - side]
  spec shown = first_choices(bout)
  claim shown.total(one) == support(election, one, other)
  claim shown.total(other) == support(election, other, one)
  claim beats(election, one, other) == (shown.total(one) > shown.total(other))
  claim is_drawn(election, one, other) == (shown.total(one) == shown.total(other))

  everyone_takes_a_side(election, one, other)
}

// A candidate has one win for each rival who has fewer voters on their side.
pub proof fn a_win_for_each_match_won(election: Election, candidate: Candidate) {
  require election.candidates.has(candidate)
  claim wins(election, candidate) == election.candidates.count(
    rival => support(election, candidate, rival) > support(election, rival, candidate)
  )

  prove every rival in election.candidates {
    beats(election, candidate, rival)
      == (support(election, candidate, rival) > support(election, rival, candidate))
  } by {
    if rival != candidate { everyone_takes_a_side(election, candidate, rival) }
  }
}

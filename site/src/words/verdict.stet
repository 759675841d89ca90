// Tells how one method arrived at its winner.
import ../rules/club
import ../rules/count { first_choices }
import ../rules/election { Candidate, Election }
import ../rules/matches
import ../rules/method { Method }
import ../rules/runoff
import ../rules/tally { Score }
import ./phrases { amount, listed, match_score, votes }

pub fn verdict(method: Method, election: Election) -> Text {
  winner = method.tally(election).leader()
  if election.candidates.size == 1 { return "{winner.name.label} wins unopposed." }

  match method {
    :plurality => by_plurality(election, winner)
    :runoff => by_runoff(election, winner)
    :points => by_points(election, winner)
    :approval => by_approval(election, winner)
    :head_to_head => by_matches(election, winner)
  }
}

fn wins_with(election: Election, winner: Score) -> Text {
  if election.voters.size == 1 { return "{winner.name.label} wins with the only vote" }
  "{winner.name.label} wins with {winner.total} of the {election.voters.size} votes"
}

fn by_plurality(election: Election, winner: Score) -> Text {
  require winner.total >= 0

  others = election.voters.size - winner.total
  start = wins_with(election, winner)
  if winner.total > others { return "{start}, an outright majority." }
  "{start}, although {phrases.members(others)} wanted someone else."
}

fn by_runoff(election: Election, winner: Score) -> Text {
  rounds = runoff.rounds(election)
  start = wins_with(election, winner)
  if rounds.size == 1 {
    return "{start} at the first count, so nobody has to be dropped."
  }

  drops = List.filled_by(rounds.size - 1, i => transfer(i + 1, rounds[i], rounds[i + 1]))
  "{drops.join(" ")} {start} in round {rounds.size}."
}

fn transfer(number: Int, round: Election, next: Election) -> Text {
  require every it in next.candidates { round.candidates.has(it) }

  before = first_choices(round).tally()
  gains = first_choices(next).tally().scores.filter_map(score => {
    gain = score.total - before.total_of(score.name)
    if gain > 0 { some("{votes(gain)} to {score.name.label}") } else { none }
  })

  start = "Round {number} drops {runoff.dropped_after(round).label}"
  if gains.is_empty() {
    "{start}, who has no votes to pass on."
  } else {
    "{start}, passing {listed(gains)}."
  }
}

const place_names: List<Text> = ["first", "second", "third", "fourth"]

fn by_points(election: Election, winner: Score) -> Text {
  most = election.candidates.size - 1
  var sums = List<Text>()
  for place in 0..most {
    times = election.voters.count(voter => election.ranking(voter)[place].name == winner.name)
    if times > 0 {
      sums.push("{times} × {most - place} for coming {place_names[place]}")
    }
  }

  "{winner.name.label} wins with {phrases.points(winner.total)}: {listed(sums)}."
}

fn by_approval(election: Election, winner: Score) -> Text {
  turnout = election.voters.size
  backing = match (turnout, winner.total) {
    (1, 0) => "without the approval of the only member who votes"
    (1, _) => "with the approval of the only member who votes"
    _ if turnout == club.size => "with the approval of {winner.total} of the {turnout} members"
    else => "with the approval of {winner.total} of the {turnout} members who vote"
  }

  start = "{winner.name.label} wins {backing}."
  blanks =
    election.voters.count(voter => not election.candidates.any(it => election.approves(voter, it)))
  if blanks == 0 { return start }
  "{start} With nobody inside {election.reach} paces, {phrases.members(blanks)} left the ballot blank."
}

fn by_matches(election: Election, winner: Score) -> Text {
  require election.candidates.size >= 2 and election.is_standing(winner.name)

  rivals = election.without(winner.name).candidates
  champion = election.candidate(winner.name)
  if rivals.all(rival => matches.beats(election, champion, rival)) {
    results =
      rivals.map(rival => "{match_score(election, champion, rival)} against {rival.name.label}")
    return "{winner.name.label} wins every match: {listed(results)}."
  }

  most = rivals.size * matches.worth_of_a_win(election)
  outcome = "{winner.name.label} is elected with {amount(:head_to_head, election, winner.total)} "
    + "out of {most}. {setbacks(election, champion)}"
  if circle(election) is some(reason) { "{reason} {outcome}" } else { outcome }
}

// Blames the winner's circle of majorities, if they're in one.
fn circle(election: Election) -> Text? {
  // If somebody is unbeaten, then a draw is what stops them, and not a circle among the others.
  if election.candidates.any(it => victors_over(election, it).is_empty()) { return none }
  (first, second, third) = try matches.circle(election)
  steps = [
    victory(election, first, second),
    victory(election, second, third),
    victory(election, third, first),
  ]
  "Nobody beats everybody, because the majorities run in a circle: {listed(steps)}."
}

fn victory(election: Election, winner: Candidate, loser: Candidate) -> Text {
  "{winner.name.label} beats {loser.name.label} {match_score(election, winner, loser)}"
}

fn victors_over(election: Election, candidate: Candidate) -> List<Candidate> {
  election.candidates.filter(rival => matches.beats(election, rival, candidate))
}

// The matches that the winner didn't win.
fn setbacks(election: Election, winner: Candidate) -> Text {
  lost = victors_over(election, winner)
    .map(rival => "{match_score(election, winner, rival)} to {rival.name.label}")
  drawn = election.candidates
    .filter(rival => matches.is_drawn(election, winner, rival))
    .map(rival => "{match_score(election, winner, rival)} with {rival.name.label}")
  var clauses = List<Text>()
  if not lost.is_empty() { clauses.push("loses {listed(lost)}") }
  if not drawn.is_empty() { clauses.push("draws {listed(drawn)}") }
  "{winner.name.label} {clauses.join(", and ")}."
}

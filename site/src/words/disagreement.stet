// Explains a disagreement from both sides: why each method puts its own winner ahead of the
// other's.
import ../rules/camps { Camp }
import ../rules/count { Count, first_choices }
import ../rules/election { Candidate, Election, prefers }
import ../rules/matches
import ../rules/method { Method }
import ../rules/runoff
import ../rules/ties
import ./phrases { amount, match_score, members, votes }

pub fn explain(method: Method, camp: Camp, election: Election) -> Text {
  require election.is_standing(camp.winner)

  (ours, theirs) = (election.candidate(method.winner(election)), election.candidate(camp.winner))
  their_cases = camp.methods.map(other => case_for(other, election, theirs, ours))
  "{their_cases.join(" ")} {case_for(method, election, ours, theirs)}"
}

fn case_for(method: Method, election: Election, winner: Candidate, loser: Candidate) -> Text {
  require election.is_standing(winner.name) and election.is_standing(loser.name)

  reason = match method {
    :plurality => by_plurality(election, winner, loser)
    :runoff => by_runoff(election, winner, loser)
    :points => by_points(election, winner, loser)
    :approval => by_approval(election, winner, loser)
    :head_to_head => by_matches(election, winner, loser)
  }

  totals = method.tally(election)
  is_level = totals.names_on(totals.leader().total).has(loser.name)
  ruling = if is_level { " That leaves them level, so the alphabet decides." } else { "" }
  aside = if method == :approval { unheard_backers(election, winner, loser) } else { "" }
  "{reason}{ruling}{aside}"
}

fn by_plurality(election: Election, winner: Candidate, loser: Candidate) -> Text {
  count = first_choices(election)
  "Plurality reads only first choices, where {winner.name.label} has {count.total(winner)} "
    + "and {loser.name.label} has {count.total(loser)}."
}

fn by_runoff(election: Election, winner: Candidate, loser: Candidate) -> Text {
  require election.is_standing(loser.name)

  rounds = runoff.rounds(election)
  if rounds.find_where(round => not round.is_standing(loser.name)) is some(gone) {
    held = first_choices(rounds[gone - 1]).total(loser)
    start = "The runoff drops {loser.name.label} in round {gone}, on {votes(held)}, "
      + "and being a later choice on other ballots is no help after that."
    tie = ties.for_last(rounds[gone - 1]) else return start
    return "{start} {phrases.names(tie.names)} were level, so the alphabet decided who went."
  }

  (first, last) = (first_choices(election), first_choices(runoff.last_round(election)))
  if runoff.has_majority(election) {
    return "The runoff never gets to second choices, since {winner.name.label} starts with "
      + "{votes(first.total(winner))}, which is more than half."
  }

  ending = "so it ends {last.total(winner)} to {last.total(loser)}."
  if first.total(winner) + first.total(loser) == election.voters.size {
    return "In the runoff, no ballot is passed on, {ending}"
  }

  "In the runoff, the ballots that are passed on add {votes(last.total(winner) - first.total(winner))} "
    + "for {winner.name.label} and {last.total(loser) - first.total(loser)} for {loser.name.label}, "
    + ending
}

fn by_points(election: Election, winner: Candidate, loser: Candidate) -> Text {
  (firsts, points) = (first_choices(election), Count { election, marking: :points })
  ending = "so it ends {points.total(winner)} to {points.total(loser)}."
  if firsts.total(winner) > firsts.total(loser) or matches.beats(election, loser, winner) {
    return "Points weigh how far apart two names are on each ballot: {lead(election, winner, loser)}, "
      + "and {lead(election, loser, winner)}, {ending}"
  }

  for_first = election.candidates.size - 1
  lower = [winner, loser].map(it => points.total(it) - firsts.total(it) * for_first)
  "Points reward the lower places too, which bring {winner.name.label} {lower[0]} and "
    + "{loser.name.label} {lower[1]}, {ending}"
}

// How many points `one` gains on `other`, on the ballots that rank `one` higher.
fn lead(election: Election, one: Candidate, other: Candidate) -> Text {
  gained = election.voters.sum(
    voter => max(0, election.rivals_below(voter, one) - election.rivals_below(voter, other))
  )
  "{one.name.label} gains {phrases.points(gained)} on {other.name.label} "
    + "from {members(matches.support(election, one, other))}"
}

fn by_approval(election: Election, winner: Candidate, loser: Candidate) -> Text {
  ticks = Count { election, marking: :approval }
  "Approval asks who is near enough, not who is nearer, and gives {winner.name.label} "
    + "{ticks.total(winner).with_noun("tick", "ticks")} to {loser.name.label}’s {ticks.total(loser)}."
}

fn unheard_backers(election: Election, winner: Candidate, loser: Candidate) -> Text {
  backers = election.voters.filter(voter => prefers(voter, loser, winner))
  unheard =
    backers.count(voter => election.approves(voter, loser) == election.approves(voter, winner))
  if unheard == 0 { return "" }
  if backers.size == 1 {
    return " The one voter who would rather have {loser.name.label} ticked both or neither."
  }

  " Of the {backers.size} who would rather have {loser.name.label}, {unheard} ticked both or neither."
}

fn by_matches(election: Election, winner: Candidate, loser: Candidate) -> Text {
  require election.is_standing(winner.name) and election.is_standing(loser.name)

  totals = matches.standings(election)
  (ours, theirs) = (totals.total_of(winner.name), totals.total_of(loser.name))
  score = match_score(election, winner, loser)
  if matches.beats(election, winner, loser) and ours > theirs {
    return "Head-to-head, with nobody else to draw votes away, {winner.name.label} beats "
      + "{loser.name.label} {score}."
  }

  goes = if matches.is_drawn(election, winner, loser) { "is drawn" } else { "goes" }
  earns = if matches.has_draw(election) {
    "has {amount(:head_to_head, election, ours)}"
  } else {
    "wins {ours}"
  }

  "Head-to-head, {winner.name.label} against {loser.name.label} {goes} {score}, "
    + "but every match counts, and {winner.name.label} {earns} to {loser.name.label}’s {theirs}."
}

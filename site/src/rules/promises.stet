// What the essay tells its reader will hold wherever the candidates and members stand. These are
// worded without the counting rules, so a slip in one of those would break a proof here.
import ./absence
import ./club { MemberNumber }
import ./count { Count, everyone_votes_once, first_choices }
import ./election { Candidate, Election, prefers }
import ./lineup { Lineup }
import ./matches
import ./method { Method }
import ./point { Point }
import ./runoff
import ./tally { Tally }
import ./ties

pub proof fn a_majority_gets_its_favorite(election: Election, liked: Candidate) {
  require election.candidates.has(liked)
  require election.voters.count(voter => election.favorite(voter) == liked) * 2
    > election.voters.size
  claim Method.plurality.winner(election) == liked.name
  claim Method.runoff.winner(election) == liked.name

  // Two majorities would have a voter in common.
  prove every rival in election.candidates {
    rival == liked or first_choices(election).total(rival) < first_choices(election).total(liked)
  } by {
    counts_overlap(
      election.voters,
      voter => election.favorite(voter) == liked,
      voter => election.favorite(voter) == rival,
    )
  }
}

pub proof fn whoever_beats_every_rival_wins(election: Election, champion: Candidate) {
  require election.candidates.has(champion)
  require every rival in election.candidates {
    rival == champion or matches.beats(election, champion, rival)
  }

  claim Method.head_to_head.winner(election) == champion.name

  prove every rival in election.candidates {
    rival == champion or matches.score(election, rival) < matches.score(election, champion)
  } by {
    if rival != champion {
      matches.everyone_takes_a_side(election, champion, rival)
      fewer_pass(
        election.candidates,
        it => matches.beats(election, rival, it) or matches.is_drawn(election, rival, it),
        it => matches.beats(election, champion, it),
      )
      prove matches.wins(election, rival) + matches.draws(election, rival)
        < matches.wins(election, champion)
    }
  }
}

// A circle is named as the reason why the winner didn't win every match, so they have to be in it.
pub proof fn a_circle_begins_with_the_winner(election: Election) {
  claim if matches.circle(election) is some((a, b, c)) {
    a.name == Method.head_to_head.winner(election)
      and [a, b, c].all(it => election.candidates.has(it))
      and matches.support(election, a, b) > matches.support(election, b, a)
      and matches.support(election, b, c) > matches.support(election, c, b)
      and matches.support(election, c, a) > matches.support(election, a, c)
  }

  if matches.circle(election) is some((a, b, c)) {
    matches.everyone_takes_a_side(election, a, b)
    matches.everyone_takes_a_side(election, b, c)
    matches.everyone_takes_a_side(election, c, a)
  }
}

// The alphabet has no say in a match: each of the two gets the same from a draw.
pub proof fn a_draw_is_neither_won_nor_lost(election: Election, one: Candidate, other: Candidate) {
  require one.name != other.name
  require election.voters.count(voter => prefers(voter, one, other))
    == election.voters.count(voter => prefers(voter, other, one))
  claim matches.is_drawn(election, one, other) and matches.is_drawn(election, other, one)
  claim not matches.beats(election, one, other) and not matches.beats(election, other, one)

  matches.everyone_takes_a_side(election, one, other)
}

// Every tally, notice and shade comes from the election and the list of voters.
pub proof fn a_member_at_home_has_no_say(lineup: Lineup, number: MemberNumber, to: Point) {
  require lineup.club.members[number].is_home

  spec after = with_member_moved(lineup, number, to)
  claim after.club.voters() == lineup.club.voters()
  claim after.election() == lineup.election()
}

spec fn with_member_moved(lineup: Lineup, number: MemberNumber, to: Point) -> Lineup {
  var moved = lineup
  moved.club.move(number, to)
  moved
}

// A caption's recount leaves out one ballot, even if other members share that spot, and has the
// map's own candidates and reach.
pub proof fn only_one_member_stays_home(lineup: Lineup, number: MemberNumber) {
  require not lineup.club.members[number].is_home and lineup.club.can_send_home(number)

  spec before = lineup.election()
  spec after = absence.once_home(lineup, number)
  claim after.candidates == before.candidates and after.reach == before.reach
  spec others = lineup.club.members[..number] + lineup.club.members[number + 1..]
  claim after.voters == others.filter(it => not it.is_home).map(it => it.at)
}

pub proof fn approval_has_no_spoilers(election: Election, loser: Candidate) {
  require election.candidates.size >= 2 and loser.name != Method.approval.winner(election)
  claim Method.approval.winner(election.without(loser.name)) == Method.approval.winner(election)
}

// Where no tie is found, the voters alone chose the winner, and everyone who was dropped.
pub proof fn no_tie_is_settled_unseen(method: Method, election: Election) {
  require ties.in_count(method, election).is_empty()

  spec totals = method.tally(election)
  claim every rival in totals.scores {
    rival.name == method.winner(election) or rival.total < totals.leader().total
  }

  spec rounds = runoff.rounds(election)
  claim every number in 1..rounds.size {
    if method == :runoff { has_clear_last(first_choices(rounds[number - 1]).tally()) }
  }

  prove every number in 1..rounds.size {
    if method == :runoff { ties.for_last(rounds[number - 1]) is none }
  }
}

spec fn has_clear_last(totals: Tally) -> Bool {
  every it in totals.scores {
    it.name == totals.trailer().name or it.total > totals.trailer().total
  }
}

// If whatever passes a strict test also passes a loose one, then no more pass the strict one, and
// fewer do if the two ever differ.
proof fn fewer_pass(
  items: [Candidate],
  strict: fn(Candidate) -> Bool,
  loose: fn(Candidate) -> Bool,
) {
  require every item in items {
    if strict(item) { loose(item) }
  }

  claim items.count(strict) <= items.count(loose)
  claim if any item in items { loose(item) and not strict(item) } {
    items.count(strict) < items.count(loose)
  }

  if items.size > 0 { fewer_pass(items[1..], strict, loose) }
}

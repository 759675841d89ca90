// A reader who follows the worksheet's instructions, from the ballots as they're printed there,
// gets the totals that the page shows.
import ./club { Member }
import ./count { Count, marks_follow_the_ranking }
import ./election { Candidate, Election, Name }
import ./lineup { Lineup }
import ./method { Method }
import ./piles { Pile, ballot_of }

// The worksheet's instructions. They need nothing from the map.
spec fn read_off(ballot: [Name], count: Count, name: Name) -> Int {
  match count.marking {
    :first_choice => Int(ballot.first_where(it => count.election.is_standing(it)) == name)
    :points => if ballot.find(name) is some(place) { ballot.size - 1 - place } else { 0 }
    :approval => Int(ballot.has(name))
  }
}

pub proof fn a_row_follows_from_its_ballot(
  method: Method,
  voters: [Member],
  election: Election,
  count: Count,
  pile: Pile,
  candidate: Candidate,
) {
  require method.counts(election).has(count) and count.election.candidates.has(candidate)
  require piles.sort(voters, election, count.marking).has(pile)

  spec given = read_off(pile.ballot, count, candidate.name)
  claim pile.marks(count, candidate) == pile.members.size * given

  prove every member in pile.members { count.marks(member.at, candidate) == given } by {
    a_ballot_says_what_it_gives(election, count, member, candidate)
  }
}

pub proof fn the_rows_add_up(method: Method, lineup: Lineup, count: Count) {
  require method.counts(lineup.election()).has(count)

  spec rows = piles.sort(lineup.club.voters(), lineup.election(), count.marking)
  claim rows.sum(pile => pile.members.size) == count.election.voters.size
  claim every i, candidate in count.election.candidates {
    rows.sum(pile => pile.marks(count, candidate)) == count.tally().scores[i].total
  }

  prove every candidate in count.election.candidates {
    lineup.club.voters().sum(member => count.marks(member.at, candidate)) == count.total(candidate)
  } by {
    members_give_the_total(lineup.club.voters(), count, candidate)
  }
}

// Head-to-head goes on to count wins, which matches.stet ties to each match's figures.
pub proof fn the_last_worksheet_decides(method: Method, election: Election) {
  require method != :head_to_head

  spec counts = method.counts(election)
  claim counts.size >= 1 and method.tally(election) == counts[counts.size - 1].tally()
}

proof fn a_ballot_says_what_it_gives(
  election: Election,
  count: Count,
  member: Member,
  candidate: Candidate,
) {
  require count.election.candidates.has(candidate)
  require every it in count.election.candidates { election.candidates.has(it) }
  require count.marking == :first_choice or count.election == election

  spec ballot = ballot_of(member, election, count.marking)
  claim count.marks(member.at, candidate) == read_off(ballot, count, candidate.name)

  ranking = election.ranking(member.at)
  if count.marking == :points {
    place = ranking.find(candidate) else never
    marks_follow_the_ranking(election, member.at, place)
    prove ballot.find(candidate.name) == place
  }

  if count.marking == :first_choice {
    favorite = count.election.favorite(member.at)
    place = ranking.find(favorite) else never
    prove every above in 0..place { not count.election.is_standing(ballot[above]) }
    prove ballot.first_where(it => count.election.is_standing(it)) == favorite.name
  }
}

proof fn members_give_the_total(members: [Member], count: Count, candidate: Candidate) {
  require count.election.voters == members.map(member => member.at)
  claim members.sum(member => count.marks(member.at, candidate)) == count.total(candidate)
}

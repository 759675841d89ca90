// Whether one member's vote matters, found by a recount without their ballot.
import ./club { MemberNumber }
import ./election { Election, Name }
import ./lineup { Lineup }
import ./method { Method }
import ./ties

// `has_tie` is for the ties that a count announces: for first, or over who's dropped.
pub data Recount { winner: Name, has_tie: Bool }

// There's none for a member who's at home already, or for the last voter.
pub fn recount(method: Method, lineup: Lineup, number: MemberNumber) -> Recount? {
  claim (result is not none)
    == (not lineup.club.members[number].is_home and lineup.club.can_send_home(number))
  claim if result is some(it) {
    it.winner == method.winner(once_home(lineup, number))
      and it.has_tie == (ties.in_count(method, once_home(lineup, number)).size > 0)
  }

  // Nobody who has withdrawn is brought back to win it.
  claim if result is some(it) { lineup.is_standing(it.winner) }

  if lineup.club.members[number].is_home or not lineup.club.can_send_home(number) { return none }
  var rest = lineup.club
  rest.send_home(number)
  election = lineup.with_club(rest).election()
  Recount {
    winner: method.winner(election),
    has_tie: not ties.in_count(method, election).is_empty(),
  }
}

// What the same map counts once the reader really has sent that member home.
pub spec fn once_home(lineup: Lineup, number: MemberNumber) -> Election {
  var after = lineup
  after.club.send_home(number)
  after.election()
}

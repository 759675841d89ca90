import ../rules/lineup { Lineup }
import ../rules/point { Across, Point }
import ../rules/samples { Spot, from_spots, on_a_line, sample_maps }
import ../rules/teller { Teller, alphabet }
import ./minutes

test "a tie for last is announced only if somebody is dropped by it" {
  expect in_count(:runoff, on_a_line([(10, 2), (50, 2), (80, 3)], [10, 50, 80]))
    == ["Ada and Ben tie for last in round 1, with 2 votes each. {rule}, so Ben is dropped."]
  expect in_count(:runoff, on_a_line([(10, 2), (50, 2), (80, 5)], [10, 50, 80])) == []
}

test "a tie for first is announced in the method's own units" {
  expect in_count(:approval, on_a_line([(10, 1), (50, 2), (80, 2)], [10, 50, 80]))
    == ["Ben and Cleo tie for first, with 2 approvals each. {rule}, so Ben wins."]
}

fn notice_between(west: Across, east: Across) -> Text {
  on_ballots(Lineup([Point(west, 5), Point(east, 5)])) else ""
}

test "members who are exactly between two candidates are named" {
  // Farid is alone at 12 paces from the west edge, and three members are at 19.
  expect notice_between(10, 14).starts_with("Farid is exactly")
  expect notice_between(10, 28).starts_with("Gwen, Hamish and Hana are each")
  expect notice_between(10, 15) == ""
}

fn check_notices(election: Election) {
  by_hand = Teller(election)
  contrary = Teller { ..by_hand, favored: alphabet.reversed() }
  for method in Method.all {
    notices = in_count(method, election)
    expect notices == minutes.ties(by_hand, method)
    expect on_draws(method, election) == minutes.draws(by_hand, method).first()

    // This takes no view of where ties arise. With none announced, the rule can't have mattered.
    if notices.is_empty() { expect contrary.winner(method) == method.winner(election) }
  }
}

test "every tie on the way to a winner is announced" (
  voters: List<Spot>,
  cleo: Spot,
  others: (Spot?, Spot?, Spot?, Spot?),
) {
  check_notices(from_spots(voters, cleo, others))
}

test "every tie on the way to a winner is announced, on the club's maps" {
  for map in sample_maps() { check_notices(map.election()) }
}

test "the tied ballots are just those that the opposite rule would change" {
  for map in sample_maps() {
    election = map.election()
    (usual, contrary) = (Teller(election), Teller(election, on_ballots: alphabet.reversed()))
    var changed = List<Text>()
    for i, member in map.club.members.filter(it => not it.is_home) {
      if usual.papers[i].order != contrary.papers[i].order { changed.push(member.name) }
    }

    (who, _) = (on_ballots(map) else "").cut_text(" exactly as near")
    expect who == match changed {
      [] => ""
      [a] => "{a} is"
      [a, b] => "{a} and {b} are each"
      [a, b, c] => "{a}, {b} and {c} are each"
      [a, b, c, d] => "{a}, {b}, {c} and {d} are each"
      else => "{changed.size} members are each"
    }
  }
}

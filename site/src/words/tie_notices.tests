import ../rules/lineup { Lineup }
import ../rules/point { Across, Point }
import ../rules/samples { on_a_line }

test "a tie for last is announced only if somebody is dropped by it" {
  expect in_count(:runoff, on_a_line([(10, 2), (50, 2), (80, 3)], [10, 50, 80]))
    == ["Ada and Ben tie for last in round 1, with 2 votes each. {rule}, so Ben is dropped."]
  expect in_count(:runoff, on_a_line([(10, 2), (50, 2), (80, 5)], [10, 50, 80])) == []
}

test "a tie for first is announced in the method's own units" {
  expect in_count(:approval, on_a_line([(10, 1), (50, 2), (80, 2)], [10, 50, 80]))
    == ["Ben and Cleo tie for first, with 2 approvals each. {rule}, so Ben wins."]
}

fn notice_between(west: Across, east: Across) -> Text {
  on_ballots(Lineup([Point(west, 5), Point(east, 5)]).election()) else ""
}

test "members who are exactly between two candidates are named" {
  // Farid is alone at 12 paces from the west edge, and three members are at 19.
  expect notice_between(10, 14).starts_with("Farid is exactly")
  expect notice_between(10, 28).starts_with("Gwen, Hamish and Hana are each")
  expect notice_between(10, 15) == ""
}

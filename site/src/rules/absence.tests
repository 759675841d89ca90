import ./club { Seat }
import ./point { Across, Point }

// Ada, Ben and Cleo stand at 20, 50 and 80, and the voters are on the same line.
fn in_a_row(places: [Across]) -> Lineup {
  seated = club.seated(places.map(x => Seat { at: Point(x, 40) })) else panic("somebody votes")
  Lineup([Point(20, 40), Point(50, 40), Point(80, 40)]).with_club(seated)
}

test "only one of the members who share a spot stays home" {
  expect recount(:plurality, in_a_row([80, 80, 80, 50]), 1)
    == Recount { winner: :cleo, has_tie: false }
}

test "a lead of one becomes a tie, which goes by the alphabet" {
  lineup = in_a_row([80, 80, 50])
  expect recount(:plurality, lineup, 0) == Recount { winner: :ben, has_tie: true }
  expect recount(:plurality, lineup, 2) == Recount { winner: :cleo, has_tie: false }
}

test "a tie over who's dropped is a tie, though the last round has none" {
  // Ben and Cleo are left with 2 each. Cleo is dropped, and Ben beats Ada 4 to 3.
  expect recount(:runoff, in_a_row([80, 80, 80, 50, 50, 20, 20, 20]), 0)
    == Recount { winner: :ben, has_tie: true }
}

test "the recount has the map's own reach, and just the candidates who are standing" {
  var lineup = in_a_row([68, 68, 20])
  expect recount(:approval, lineup, 2) == Recount { winner: :ben, has_tie: true }
  lineup.reach = 12
  expect recount(:approval, lineup, 2) == Recount { winner: :cleo, has_tie: false }
  lineup.withdraw(:cleo)
  expect recount(:plurality, lineup, 2) == Recount { winner: :ben, has_tie: false }
}

test "there's no recount without the last voter, or without a member who's at home" {
  for method in Method.all {
    expect recount(method, in_a_row([60]), 0) is none
    expect recount(method, in_a_row([60, 20]), 2) is none
  }
}

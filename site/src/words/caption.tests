import ../rules/club
import ../rules/lineup { Lineup }
import ../rules/point { Point }
import ../rules/samples { club_maps, reshaped_maps }
import ../rules/teller { Teller }
import ./minutes

fn farid_ranks(ada: Point, ben: Point) -> Text {
  ranking(Lineup([ada, ben]).election(), club.usual_members[0])
}

test "rounding doesn't make a near thing look like a tie that broke the rule" {
  expect farid_ranks(Point(37, 65), Point(6, 71)).ends_with(": Ben 52.345, Ada 52.355.")
  expect farid_ranks(Point(18, 71), Point(6, 71)).ends_with(": Ada 52.35, Ben 52.35.")
}

test "three decimals tell any two distances on the map apart" {
  farthest = Point(0, 0).squared_distance(Point(point.width, point.height))
  for square in 0..farthest { expect paces(square, 3) != paces(square + 1, 3) }
}

test "what would happen if a member stayed home is what the teller finds without their paper" {
  set_time_limit(120s)
  var said = List<Text>()
  for map in club_maps(40) + reshaped_maps(200) {
    by_hand = Teller(map.election())
    for number, member in map.club.members {
      paper = map.club.members[..number].count(it => not it.is_home)
      for method in Method.all {
        words = if_home(method, map, number)
        expect (words is none) == member.is_home
        if words is some(answer) {
          expect answer == minutes.if_home(by_hand, method, member.name, paper)
          said.push(answer)
        }
      }
    }
  }

  // The maps have every kind of answer, with a tie and without.
  expect said.any(it => it.contains("only voter"))
  for form in ["still win", "instead of"] {
    for has_tie in [false, true] {
      expect said.any(it => it.contains(form) and it.contains("a tie") == has_tie)
    }
  }
}

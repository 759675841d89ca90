import ../rules/club
import ../rules/lineup { Lineup }
import ../rules/point { Point }

fn farid_ranks(ada: Point, ben: Point) -> Text {
  ranking(Lineup([ada, ben]).election(), club.usual_members[0])
}

test "rounding doesn't make a near thing look like a tie that broke the rule" {
  expect farid_ranks(Point(37, 65), Point(6, 71)).ends_with(": Ben 52.345, Ada 52.355.")
  expect farid_ranks(Point(18, 71), Point(6, 71)).ends_with(": Ada 52.35, Ben 52.35.")
}

test "three decimals tell any two distances on the map apart" {
  farthest = Point(0, 0).squared_distance(Point(point.width, point.height))
  for square in 0..farthest { expect paces(square, 3) != paces(square + 1, 3) }
}

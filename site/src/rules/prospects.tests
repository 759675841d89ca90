import ./samples { club_maps }
import ./teller { Teller }

test "a row's strips cover just the spots where the teller elects that candidate" {
  var wins = 0
  for i, map in club_maps(20) {
    (method, name, y) = (Method.all[i % 5], map.election().candidates[0].name, 20 + 2 * i)
    var moved = copy map, expected = List<Int>()
    for x in 0..=100 {
      moved.move(name, Point(x, y))
      if Teller(moved.election()).winner(method) == name { expected.push(x) }
    }

    strips = in_row(method, map, name, y)
    expect strips.flat_map(it => List.filled_by(it.length, step => it.x + step)) == expected
    expect strips.all(it => it.y == y)
    wins += expected.size
  }

  expect wins > 0
}

expect in_row(:points, Lineup([Point(5, 5)]), :ada, 80) == [Strip { x: 0, y: 80, length: 101 }]

import ../words/minutes
import ./samples { club_maps, reshaped_maps }
import ./teller { Teller }

test "a row's strips cover just the spots where the teller elects that candidate, and are pale where she has a tie" {
  var seen = List<Shade>()
  for i, map in club_maps(20) + reshaped_maps(40) {
    (method, name, y) = (Method.all[i % 5], map.election().candidates[0].name, 20 + 2 * (i % 20))
    var moved = copy map, expected = List<(Int, Shade)>()
    for x in 0..=100 {
      moved.move(name, Point(x, y))
      by_hand = Teller(moved.election())
      if by_hand.winner(method) != name { continue }
      expected.push((x, if minutes.ties(by_hand, method).is_empty() { :full } else { :pale }))
    }

    strips = in_row(method, map, name, y)
    expect strips.flat_map(it => List.filled_by(it.length, step => (it.x + step, it.shade)))
      == expected
    expect strips.all(it => it.y == y)
    seen.append(expected.map(it => it.1))
  }

  expect seen.has(:full) and seen.has(:pale)
}

test "ties on the ballots don't make a spot pale" {
  // On Ben's own spot, the alphabet gives Ada all 45 ballots.
  expect shade_at(:plurality, Lineup([Point(5, 5), Point(50, 40)]), :ada, Point(50, 40)) == :full
}

test "a tie in a recount doesn't make a spot pale" {
  map = Lineup([Point(57, 16), Point(50, 12), Point(26, 44), Point(14, 38), Point(26, 67)])
  expect minutes.ties_in_other_recounts(Teller(map.election()), :plurality).size == 1
  expect shade_at(:plurality, map, :ada, Point(57, 16)) == :full
}

expect in_row(:points, Lineup([Point(5, 5)]), :ada, 80)
  == [Strip { x: 0, y: 80, length: 101, shade: :full }]

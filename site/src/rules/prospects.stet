// Finds everywhere that a candidate could stand and win, by holding an election for each place.
import ./election { Name }
import ./lineup { Lineup }
import ./method { Method }
import ./point { Down, Point }

// Winning places that are side by side in one row of the map.
pub data Strip { x: Int, y: Int, length: Int }

pub fn in_row(method: Method, take lineup: Lineup, name: Name, y: Down) -> List<Strip> {
  var strips = List<Strip>(), was_winning = false
  for x in 0..=point.width {
    lineup.move(name, Point(x, y))
    is_winning = method.winner(lineup.election()) == name
    if is_winning and not was_winning { strips.push(Strip { x, y, length: 0 }) }
    if is_winning { strips[strips.size - 1].length += 1 }
    was_winning = is_winning
  }

  strips
}

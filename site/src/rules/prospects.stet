// Finds everywhere that a candidate could stand and win, by holding an election for each place.
import ./count { first_choices }
import ./election { Election, Name }
import ./lineup { Lineup }
import ./method { Method }
import ./point { Down, Point }
import ./promises
import ./runoff
import ./ties

// A win is pale if the count that gives it announces a tie.
pub type Shade = full | pale

// Winning places of one shade that are side by side in one row of the map.
pub data Strip { x: Int, y: Int, length: Int, shade: Shade }

pub fn in_row(method: Method, lineup: Lineup, name: Name, y: Down) -> List<Strip> {
  claim every it in result {
    it.y == y and 0 <= it.x < it.x + it.length <= point.width + 1
  }

  claim every x in 0..=point.width {
    has_shade(result, x, shade_at(method, lineup, name, Point(x, y)))
  }

  var strips = List<Strip>()
  var previous: Shade? = none
  for x in 0..=point.width {
    invariant every it in strips { it.y == y and 0 <= it.x < it.x + it.length <= x }
    invariant if previous is some(shade) {
      strips.last() is some(last) and last.shade == shade and last.x + last.length == x
    }

    here = shade_at(method, lineup, name, Point(x, y))
    if here is some(shade) {
      if here != previous { strips.push(Strip { x, y, length: 0, shade }) }
      strips[strips.size - 1].length += 1
    }

    previous = here
  }

  strips
}

// A place with a shade is in a strip of that shade and of no other, and one with none is in no
// strip.
spec fn has_shade(strips: [Strip], x: Int, shade: Shade?) -> Bool {
  (shade is none or any it in strips { it.x <= x < it.x + it.length }) and every it in strips {
    if it.x <= x < it.x + it.length { shade == it.shade }
  }
}

fn shade_at(method: Method, lineup: Lineup, name: Name, place: Point) -> Shade? {
  spec there = lineup.with_moved(name, place).election()
  claim (result is not none) == (method.winner(there) == name)
  claim (result == :pale)
    == (method.winner(there) == name and ties.in_count(method, there).size > 0)

  election = lineup.with_moved(name, place).election()

  // This runs for every spot on the map, so the winner and the ties share one count.
  rounds = if method == :runoff { runoff.rounds(election) } else { List<Election>() }
  totals = if rounds.last() is some(last) {
    first_choices(last).tally()
  } else {
    method.tally(election)
  }

  winner = totals.leader()
  if winner.name != name { return none }
  has_tie = ties.tie_with(totals, winner) is not none or ties.in_rounds(rounds).size > 0
  if has_tie { Shade.pale } else { Shade.full }
}

// The full shade never hides a tie for first.
pub proof fn the_full_shade_is_strictly_ahead(
  method: Method,
  lineup: Lineup,
  name: Name,
  place: Point,
) {
  require shade_at(method, lineup, name, place) == :full

  spec scores = method.tally(lineup.with_moved(name, place).election()).scores
  claim any own in scores {
    own.name == name and every rival in scores { rival.name == name or rival.total < own.total }
  }

  promises.no_tie_is_settled_unseen(method, lineup.with_moved(name, place).election())
}

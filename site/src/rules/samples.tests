// Elections for the tests of the rules and the words.
import random
import ./election { Candidate, Election, Name, Reach }
import ./lineup { Lineup }
import ./point { Across, Point }

// Puts everyone on one line, where a count is easy to do by hand. Each crowd is a place and the
// number of voters there. The candidates are named in order, from Ada.
pub fn on_a_line(crowds: [(Across, Size)], places: [Across], reach: Reach = 20) -> Election {
  Election {
    voters: crowds.flat_map(((x, size)) => List.filled(size, Point(x, 0))),
    candidates: List.filled_by(places.size, i => Candidate {
      name: Name.all[i],
      at: Point(places[i], 0),
    }),
    reach,
  }
}

// A place on a map so coarse that ties of every kind are common.
pub type Step = Int where 0 <= it <= 5
pub type Spot = (Step, Step)

// Makes an election from generated values. Cleo always stands, and anyone else who has a spot does.
pub fn from_spots(voters: [Spot], cleo: Spot, others: (Spot?, Spot?, Spot?, Spot?)) -> Election {
  var candidates = List<Candidate>()
  for i, place in [others.0, others.1, some(cleo), others.2, others.3] {
    if place is some(spot) {
      candidates.push(Candidate { name: Name.all[i], at: point_of(spot) })
    }
  }

  Election { voters: voters.map(point_of), candidates, reach: 30 }
}

fn point_of(spot: Spot) -> Point { Point(spot.0 * 15, spot.1 * 15) }

// Maps that a reader could make, and the same ones on every run. Half of them crowd the candidates
// into the middle of the club, where counts are close and majorities can run in a circle.
pub fn club_maps(size: Size) -> List<Lineup> {
  var dice = random.new(45), maps = List<Lineup>()
  for i in 0..size {
    margin = if i % 2 == 0 { 0 } else { 25 }
    var lineup = Lineup(
      List.filled_by(
        5,
        _ => Point(dice.between(margin, 100 - margin), dice.between(margin, 80 - margin)),
      )
    )
    lineup.reach = dice.between(10, 60)
    for name in Name.all {
      if dice.below(5) == 0 { lineup.withdraw(name) }
    }

    maps.push(lineup)
  }

  maps
}

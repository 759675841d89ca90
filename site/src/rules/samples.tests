// Small elections for the tests of the rules.
import ./election { Candidate, Election, Name, Reach }
import ./point { Across, Point }

// Puts everyone on one line, where a count is easy to do by hand. Each crowd is a place and the
// number of voters there. The candidates are named in order, from Ada.
pub fn on_a_line(crowds: [(Across, Size)], places: [Across], reach: Reach = 20) -> Election {
  Election {
    voters: crowds.flat_map(((x, size)) => List.filled(size, Point(x, 0))),
    candidates: List.filled_by(places.size, i => Candidate {
      name: Name.all[i],
      at: Point(places[i], 0),
    }),
    reach,
  }
}

// A place on a map so coarse that ties of every kind are common.
pub type Step = Int where 0 <= it <= 5
pub type Spot = (Step, Step)

// Makes an election from generated values. Cleo always stands, and anyone else who has a spot does.
pub fn from_spots(voters: [Spot], cleo: Spot, others: (Spot?, Spot?, Spot?, Spot?)) -> Election {
  var candidates = List<Candidate>()
  for i, place in [others.0, others.1, some(cleo), others.2, others.3] {
    if place is some(spot) {
      candidates.push(Candidate { name: Name.all[i], at: point_of(spot) })
    }
  }

  Election { voters: voters.map(point_of), candidates, reach: 30 }
}

fn point_of(spot: Spot) -> Point { Point(spot.0 * 15, spot.1 * 15) }

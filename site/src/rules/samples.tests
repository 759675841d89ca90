// Small elections for the tests of the rules.
import ./election { Candidate, Election, Name, Reach }
import ./point { Across, Point }

// Puts everyone on one line, where a count is easy to do by hand. Each crowd is a place and the
// number of voters there. The candidates are named in order, from Ada.
pub fn on_a_line(crowds: [(Across, Size)], places: [Across], reach: Reach = 20) -> Election {
  Election {
    voters: crowds.flat_map(((x, size)) => List.filled(size, Point(x, 0))),
    candidates: List.filled_by(places.size, i => Candidate {
      name: Name.all[i],
      at: Point(places[i], 0),
    }),
    reach,
  }
}

// Elections for the tests of the rules and the words.
import random
import ./club
import ./election { Candidate, Election, Name, Reach }
import ./lineup { Lineup }
import ./point { Across, Point }

// Puts everyone on one line, where a count is easy to do by hand. Each crowd is a place and the
// number of voters there. The candidates are named in order, from Ada.
pub fn on_a_line(crowds: [(Across, Size)], places: [Across], reach: Reach = 20) -> Election {
  Election {
    voters: crowds.flat_map(((x, size)) => List.filled(size, Point(x, 0))),
    candidates: List.filled_by(places.size, i => Candidate {
      name: Name.all[i],
      at: Point(places[i], 0),
    }),
    reach,
  }
}

// A place on a map so coarse that ties of every kind are common.
pub type Step = Int where 0 <= it <= 5
pub type Spot = (Step, Step)

// Makes an election from generated values. Cleo always stands, and anyone else who has a spot does.
pub fn from_spots(voters: [Spot], cleo: Spot, others: (Spot?, Spot?, Spot?, Spot?)) -> Election {
  var candidates = List<Candidate>()
  for i, place in [others.0, others.1, some(cleo), others.2, others.3] {
    if place is some(spot) {
      candidates.push(Candidate { name: Name.all[i], at: point_of(spot) })
    }
  }

  Election { voters: voters.map(point_of), candidates, reach: 30 }
}

fn point_of(spot: Spot) -> Point { Point(spot.0 * 15, spot.1 * 15) }

// Maps that a reader could make, and the same ones on every run. Half of them crowd the candidates
// into the middle of the club, where counts are close and majorities can run in a circle.
pub fn club_maps(size: Size) -> List<Lineup> {
  var dice = random.new(45), maps = List<Lineup>()
  for i in 0..size {
    margin = if i % 2 == 0 { 0 } else { 25 }
    var lineup = Lineup(
      List.filled_by(
        5,
        _ => Point(dice.between(margin, 100 - margin), dice.between(margin, 80 - margin)),
      )
    )
    lineup.reach = dice.between(10, 60)
    for name in Name.all {
      if dice.below(5) == 0 { lineup.withdraw(name) }
    }

    maps.push(lineup)
  }

  maps
}

// Those maps, after the reader has moved some members and sent some home. Half of them have six
// voters or fewer, where ties and draws are common.
pub fn reshaped_maps(size: Size) -> List<Lineup> {
  var dice = random.new(44), maps = club_maps(size)
  for i in 0..size {
    var numbers = List.filled_by(club.size, number => number)
    dice.shuffle(edit numbers)
    turnout = dice.between(1, if i % 4 < 2 { 6 } else { club.size })
    for number in numbers[turnout..] { maps[i].club.send_home(number) }
    for number in numbers {
      if dice.below(3) > 0 { continue }
      maps[i].club.move(number, Point(dice.between(0, 100), dice.between(0, 80)))
    }
  }

  maps
}

// The maps on which the teller checks the page: 200 with the usual club, and 200 with a changed
// one.
pub fn sample_maps() -> List<Lineup> { club_maps(200) + reshaped_maps(200) }

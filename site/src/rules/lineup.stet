// All that a reader can change on one map.
import ./club { Club }
import ./election { Candidate, Election, Name, Reach }
import ./point { Point }

pub const usual_reach = 25

pub type Lineup {
  pub readonly candidates: List<Candidate>,
  pub readonly withdrawn: List<Name> = [],
  pub reach: Reach = usual_reach,
  pub club: Club,
}
  claim every i, candidate in @candidates { Int(candidate.name) == i }
  // Somebody is always left to elect.
  claim any candidate in @candidates { not @withdrawn.has(candidate.name) }

// The candidates are named in order, from Ada.
pub fn Lineup.new(places: [Point]) -> Lineup {
  require 1 <= places.size <= Name.all.size
  claim result.candidates.size == places.size and result.withdrawn.is_empty()
  claim result.club == club.usual()
  claim every i, place in places { result.candidates[i].at == place }

  Lineup {
    candidates: List.filled_by(places.size, i => Candidate { name: Name.all[i], at: places[i] }),
    club: club.usual(),
  }
}

pub fn Lineup.is_standing(self, name: Name) -> Bool { not @withdrawn.has(name) }

pub fn Lineup.election(self) -> Election {
  claim result.voters == @club.members.filter(it => not it.is_home).map(it => it.at)
  claim result.reach == @reach
  claim result.candidates == @candidates.filter(it => not @withdrawn.has(it.name))

  Election {
    voters: @club.voters().map(member => member.at),
    candidates: @candidates.filter(it => @is_standing(it.name)),
    reach: @reach,
  }
}

// Does nothing if this map has no such candidate.
pub fn Lineup.move(edit self, name: Name, to: Point) {
  claim @withdrawn == old @withdrawn and @reach == old @reach and @club == old @club
  claim @candidates.size == (old @candidates).size
  claim every i, was in old @candidates {
    @candidates[i].at == if was.name == name { to } else { was.at }
  }

  if Int(name) < @candidates.size { @candidates[Int(name)].at = to }
}

pub fn Lineup.with_moved(self, name: Name, to: Point) -> Lineup {
  claim result.withdrawn == @withdrawn and result.reach == @reach and result.club == @club
  claim result.candidates.size == @candidates.size
  claim every i, was in @candidates {
    result.candidates[i].at == if was.name == name { to } else { was.at }
  }

  var moved = self
  moved.move(name, to)
  moved
}

pub fn Lineup.with_club(self, club: Club) -> Lineup { Lineup { ..self, club } }

pub fn Lineup.can_withdraw(self, name: Name) -> Bool {
  claim result == any other in @election().candidates { other.name != name }

  @candidates.any(other => other.name != name and @is_standing(other.name))
}

// Does nothing if this is the last candidate.
pub fn Lineup.withdraw(edit self, name: Name) {
  claim @candidates == old @candidates and @reach == old @reach and @club == old @club
  claim every it: Name {
    @is_standing(it) == (old @is_standing(it) and not (it == name and old @can_withdraw(name)))
  }

  // Who's left is just who a recount without them has.
  spec before = (old self).election()
  claim every it in @candidates {
    if before.candidates.size >= 2 {
      @election().candidates.has(it) == before.without(name).candidates.has(it)
    }
  }

  if @is_standing(name) and @can_withdraw(name) { @withdrawn.push(name) }
}

pub fn Lineup.bring_back(edit self, name: Name) {
  claim @candidates == old @candidates and @reach == old @reach and @club == old @club
  claim every it: Name { @is_standing(it) == (it == name or old @is_standing(it)) }

  @withdrawn.retain(other => other != name)
}

test "the last candidate can't withdraw" {
  var lineup = Lineup([Point(10, 10), Point(50, 50)])
  lineup.withdraw(:ada)
  lineup.withdraw(:ben)
  expect lineup.election().candidates.map(it => it.name) == [:ben]
  lineup.bring_back(:ada)
  expect lineup.election().candidates.size == 2
}

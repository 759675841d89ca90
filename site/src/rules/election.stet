// Who votes, who stands, and what each voter thinks of them.
import ./point { Point }

// These are in alphabetical order, which is the order that settles ties.
pub table Name | label: Str {
  ada          | "Ada"
  ben          | "Ben"
  cleo         | "Cleo"
  dev          | "Dev"
  esme         | "Esme"
}

pub fn Name.is_before(self, other: Name) -> Bool {
  claim result == (@label[0] < other.label[0])

  Int(self) < Int(other)
}

pub data Candidate { key name: Name, at: Point }

// How far away a candidate can be, and still have a voter's approval.
pub type Reach = Int where 10 <= it <= 60

pub data Election { voters: List<Point>, candidates: List<Candidate>, reach: Reach }
  where 1 <= candidates.size <= Name.all.size and every later in 0..candidates.size {
    every earlier in 0..later { candidates[earlier].name.is_before(candidates[later].name) }
  }

pub fn Election.is_standing(self, name: Name) -> Bool {
  @candidates.any(candidate => candidate.name == name)
}

pub fn Election.candidate(self, name: Name) -> Candidate {
  require @is_standing(name)
  claim @candidates.has(result) and result.name == name

  @candidates.first_where(it => it.name == name) else never
}

// A voter prefers the nearer of two candidates, and goes by the alphabet if neither is nearer.
pub fn prefers(voter: Point, one: Candidate, other: Candidate) -> Bool {
  spec nearer_by = voter.squared_distance(other.at) - voter.squared_distance(one.at)
  claim result == if nearer_by == 0 { one.name.is_before(other.name) } else { nearer_by > 0 }

  (to_one, to_other) = (voter.squared_distance(one.at), voter.squared_distance(other.at))
  to_one < to_other or (to_one == to_other and one.name.is_before(other.name))
}

pub fn Election.favorite(self, voter: Point) -> Candidate {
  claim @candidates.has(result)
  claim every other in @candidates { other == result or prefers(voter, result, other) }
  claim every other in @candidates {
    voter.squared_distance(result.at) <= voter.squared_distance(other.at)
  }

  var best = @candidates[0]
  for candidate in @candidates {
    if prefers(voter, candidate, best) { best = candidate }
  }

  best
}

// A voter's ballot, from the nearest candidate to the farthest.
pub fn Election.ranking(self, voter: Point) -> List<Candidate> {
  claim is_permutation(result, @candidates)
  claim every i, one in result {
    every j, other in result { prefers(voter, one, other) == (i < j) }
  }

  @candidates.sorted_by(candidate => (voter.squared_distance(candidate.at), Int(candidate.name)))
}

pub fn Election.rivals_below(self, voter: Point, candidate: Candidate) -> Int {
  claim 0 <= result <= @candidates.size

  @candidates.count(rival => prefers(voter, candidate, rival))
}

pub fn Election.approves(self, voter: Point, candidate: Candidate) -> Bool {
  voter.squared_distance(candidate.at) <= @reach * @reach
}

// The same voters, after one candidate has withdrawn.
pub fn Election.without(self, name: Name) -> Election {
  require @candidates.size >= 2
  claim result.candidates.size == @candidates.size - Int(@is_standing(name))
  claim result.voters == @voters and result.reach == @reach
  claim result.candidates == @candidates.filter(candidate => candidate.name != name)

  Election { ..self, candidates: @candidates.filter(candidate => candidate.name != name) }
}

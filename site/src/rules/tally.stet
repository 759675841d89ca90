// The totals at the end of a count, and the one rule that settles a tie among them.
import ./election { Name }

pub data Score { key name: Name, total: Int }

pub data Tally { scores: List<Score> } where scores.size >= 1

// The tie rule: of two equal totals, the name that's earlier in the alphabet is ahead.
pub fn Score.is_ahead_of(self, other: Score) -> Bool {
  @total > other.total or (@total == other.total and @name.is_before(other.name))
}

pub fn Tally.leader(self) -> Score {
  claim @scores.has(result)
  claim every other in @scores { other == result or result.is_ahead_of(other) }
  claim every other in @scores { other.total <= result.total }

  var best = @scores[0]
  for score in @scores {
    if score.is_ahead_of(best) { best = score }
  }

  best
}

pub fn Tally.trailer(self) -> Score {
  claim @scores.has(result)
  claim every other in @scores { other == result or other.is_ahead_of(result) }
  claim every other in @scores { other.total >= result.total }

  var worst = @scores[0]
  for score in @scores {
    if worst.is_ahead_of(score) { worst = score }
  }

  worst
}

// Everyone who has exactly this total.
pub fn Tally.names_on(self, total: Int) -> List<Name> {
  claim every name: Name { result.has(name) == @scores.has(Score { name, total }) }

  @scores.filter(score => score.total == total).map(score => score.name)
}

pub fn Tally.total_of(self, name: Name) -> Int {
  require @scores.any(it => it.name == name)
  claim @scores.has(Score { name, total: result })

  score = @scores.first_where(it => it.name == name) else never
  score.total
}

pub fn Tally.runner_up(self) -> Score? {
  claim (result is none) == every it in @scores { it.name == @leader().name }
  claim if result is some(second) {
    @scores.has(second)
      and second.name != @leader().name
      and every it in @scores { it.name == @leader().name or it.total <= second.total }
  }

  first = @leader().name
  others = @scores.filter(score => score.name != first)
  if others.is_empty() { none } else { Tally { scores: others }.leader() }
}

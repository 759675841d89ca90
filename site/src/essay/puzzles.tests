import random
import ../rules/point
import ../rules/teller { Teller }

// Wanders from the puzzle's own solution, and keeps each step that still solves it.
fn solutions(method: Method) -> List<Lineup> {
  var dice = random.new(45), found: List<Lineup> = [solution(method)]
  for _ in 0..1000 {
    var next = copy found[found.size - 1]
    if next.candidates.get(dice.below(5)) is some(it) {
      (x, y) = (it.at.x + dice.between(-15, 15), it.at.y + dice.between(-15, 15))
      next.move(it.name, point.nearest(F64(x), F64(y)))
    } else {
      next.reach = dice.between(10, 60)
    }

    if is_solved(method, next) { found.push(next) }
  }

  found
}

// Each moral, by some of its words, and whether the teller's papers bear it out.
fn morals(method: Method, now: Teller) -> List<(Text, Bool)> {
  before = Teller(setups.introducing(method).election())
  (winner, favorite) = (now.winner(method), now.winner(:plurality))
  lead = now.score(method, winner) - now.score(method, favorite)
  match method {
    :plurality => [
      (
        "Nobody changed their mind",
        now.among([:ada, :ben]).votes(:ben) == before.among([:ada, :ben]).votes(:ben),
      ),
    ]
    :runoff => [
      ("survive the early rounds", winner == :cleo and now.rounds().size > 1),
      ("wins at the first count", winner == :cleo and now.rounds().size == 1),
    ]
    :points => [
      ("majority can be outvoted", now.votes(favorite) > 22 and lead > 0),
      (
        "majority can be held to a tie",
        now.votes(favorite) > 22 and winner != favorite and lead == 0,
      ),
    ]
    :approval => [
      ("No opinion moved", now.papers.map(it => it.order) == before.papers.map(it => it.order)),
    ]
    :head_to_head => [
      (
        "a majority would swap them",
        now.standing.all(it => now.standing.any(rival => now.beats(rival, it))),
      ),
    ]
  }
}

test "however a puzzle is solved, its moral is the one that's true of the count" {
  method = Method.all[each(0..Method.all.size)]
  for lineup in solutions(method) {
    words = moral(method, lineup.election())
    known = morals(method, Teller(lineup.election()))
    expect known.any(it => it.1)
    expect known.filter(it => words.contains(it.0)) == known.filter(it => it.1)
  }
}

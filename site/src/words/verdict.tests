import random
import ../rules/election { Name }
import ../rules/lineup { Lineup }
import ../rules/point { Point }
import ../rules/samples { Spot, from_spots, on_a_line, sample_maps }
import ../rules/teller { Teller }
import ./minutes

test "each method tells its own story of the same nine voters" {
  election = on_a_line([(10, 4), (60, 2), (80, 3)], [10, 50, 80])
  expect Method.all.map(method => verdict(method, election)) == [
    "Ada wins with 4 of the 9 votes, although 5 members wanted someone else.",
    "Round 1 drops Ben, passing 2 votes to Cleo. Cleo wins with 5 of the 9 votes in round 2.",
    "Ben wins with 11 points: 2 × 2 for coming first and 7 × 1 for coming second.",
    "Cleo wins with the approval of 5 of the 9 members who vote.",
    "Ben wins every match: 5–4 against Ada and 6–3 against Cleo.",
  ]
}

test "a majority, a blank ballot and a lone candidate each get their own words" {
  election = on_a_line([(10, 4), (90, 1)], [10, 50])
  expect verdict(:plurality, election) == "Ada wins with 4 of the 5 votes, an outright majority."
  expect verdict(:runoff, election).ends_with("at the first count, so nobody has to be dropped.")
  expect verdict(:approval, election).ends_with("inside 20 paces, 1 member left the ballot blank.")
  expect verdict(:points, election.without(:ada)) == "Ben wins unopposed."
}

expect verdict(:plurality, on_a_line([(10, 1), (50, 1)], [10, 50])).contains("1 member wanted")

test "a lone voter gets words of their own" {
  election = on_a_line([(45, 1)], [10, 50, 80])
  expect Method.all.map(method => verdict(method, election)) == [
    "Ben wins with the only vote, an outright majority.",
    "Ben wins with the only vote at the first count, so nobody has to be dropped.",
    "Ben wins with 2 points: 1 × 2 for coming first.",
    "Ben wins with the approval of the only member who votes.",
    "Ben wins every match: 1–0 against Ada and 1–0 against Cleo.",
  ]
  expect verdict(:approval, on_a_line([(100, 1)], [10, 50]))
    .starts_with("Ada wins without the approval of the only member who votes. With nobody inside")
}

test "a match point for each rival isn't taken for winning every match" {
  expect verdict(:head_to_head, on_a_line([(10, 1), (80, 1)], [10, 50, 80]))
    == "Ada is elected with 2 match points out of 4. Ada draws 1–1 with Ben and 1–1 with Cleo."
}

test "the verdict says who beat the winner" {
  election = Lineup([Point(44, 26), Point(39, 40), Point(71, 50)]).election()
  expect verdict(:head_to_head, election)
    .ends_with("Ada is elected with 1 win out of 2. Ada loses 21–24 to Cleo.")
}

fn checked_verdicts(election: Election) -> List<Text> {
  by_hand = Teller(election)
  said = Method.all.map(method => verdict(method, election))
  for i, method in Method.all {
    expect said[i] == minutes.verdict(by_hand, method, election.reach)
  }

  said
}

fn head_to_head(voters: [Point], places: [Point]) -> Text {
  candidates = List.filled_by(places.size, i => Candidate { name: Name.all[i], at: places[i] })
  checked_verdicts(Election { voters, candidates, reach: 25 })[4]
}

// This comes up on about one small map in 10,000, so the sample maps don't have it.
test "a winner can both lose and draw, and no circle is blamed while somebody is unbeaten" {
  // Ada beats Ben, who beats Cleo, who beats Ada. Dev draws with all three.
  voters = [
    Point(80, 70), Point(70, 10), Point(10, 80), Point(20, 10), Point(70, 20), Point(80, 80),
  ]
  expect head_to_head(voters, [Point(40, 10), Point(80, 50), Point(30, 20), Point(70, 70)])
    == "Ada is elected with 3 match points out of 6. Ada loses 2–4 to Cleo, and draws 3–3 with Dev."
}

test "no circle is blamed if the winner is in none, though everybody loses a match" {
  // Ben beats Cleo, who beats Dev, who beats Ben. Ada beats Dev and Esme, and neither beats Cleo.
  voters = [Point(10, 0), Point(40, 50), Point(40, 70), Point(70, 40), Point(10, 20), Point(80, 30)]
  places = [Point(10, 20), Point(30, 80), Point(80, 60), Point(60, 0), Point(0, 70)]
  expect head_to_head(voters, places)
    == "Ada is elected with 5 match points out of 8. Ada loses 2–4 to Cleo, and draws 3–3 with Ben."
}

// Circles are common when the candidates huddle in the middle of the club.
test "every circle is the teller's, whoever wins" {
  set_time_limit(120s)
  var dice = random.new(3), winners = Set<Name>()
  for _ in 0..600 {
    election =
      Lineup(List.filled_by(5, _ => Point(dice.between(45, 55), dice.between(35, 45)))).election()
    said = verdict(:head_to_head, election)
    expect said == minutes.verdict(Teller(election), :head_to_head, election.reach)
    if said.contains("circle") { winners.add(Method.head_to_head.winner(election)) }
  }

  expect winners.size == 5
}

test "every figure in a verdict is the teller's" (
  voters: List<Spot>,
  cleo: Spot,
  others: (Spot?, Spot?, Spot?, Spot?),
) {
  _ = checked_verdicts(from_spots(voters, cleo, others))
}

test "a total of four figures has a comma" {
  said = checked_verdicts(on_a_line([(10, 250)], [10, 20, 30, 40, 50]))
  expect said[2] == "Ada wins with 1,000 points: 250 × 4 for coming first."
}

test "every kind of verdict comes up on the club's maps, with the teller's figures" {
  said = sample_maps().flat_map(map => checked_verdicts(map.election()))
  kinds = [
    "unopposed", "outright", "although", "first count", "passing", "no votes to pass", "round 4",
    "coming fourth", "blank", "every match", "circle", "loses", "draws",
    "match points", "the only vote", "without the approval",
  ]
  expect kinds.filter(kind => not said.any(it => it.contains(kind))) == []
}

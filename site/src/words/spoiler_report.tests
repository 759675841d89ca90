import ../rules/election { Candidate }
import ../rules/lineup { Lineup }
import ../rules/point { Point }
import ../rules/samples { Spot, club_maps, from_spots, on_a_line, sample_maps }
import ../rules/spoilers
import ../rules/teller { Teller, alphabet }
import ./minutes

test "a recount that's settled by the alphabet says so" {
  election = on_a_line([(10, 3), (90, 4), (30, 1)], [10, 90, 30])
  report = found(:plurality, election, spoilers.find(:plurality, election)[0])
  expect report.starts_with("Cleo is a spoiler.")
  expect report.contains(
    "to Ben’s 4. In that recount, Ada and Ben tie for first, with 4 votes each."
  )
}

test "a report names everyone who shares second place in its recount" {
  election = Lineup([Point(72, 17), Point(27, 55), Point(54, 30), Point(21, 31)]).election()
  expect all(:plurality, election).first_where(it => it.spoiler == :cleo)?.words
    == "Cleo is a spoiler. Recount without Cleo, and Ada wins instead of Dev, with 17 votes to 14 each for Ben and Dev."
}

test "a tie that clears one loser is announced, though another is a spoiler" {
  // Without Ben it's Ada 4, Cleo 4. Without Cleo it's Ada 3, Ben 5.
  election = on_a_line([(10, 3), (35, 1), (60, 2), (80, 2)], [10, 50, 80])
  expect spoilers.find(:plurality, election).map(it => it.name) == [:cleo]
  notices = ties_in_other_recounts(:plurality, election)
  expect notices.size == 1
  expect notices[0].starts_with("If Ben withdraws, Ada and Cleo tie for first, with 4 votes each.")
}

test "a tie for last in a runoff's recount is announced, though the winner is the same" {
  election = on_a_line([(10, 4), (50, 4), (80, 5), (100, 1)], [10, 50, 80, 100])
  expect ties_in_other_recounts(:runoff, election).any(
    it => it.starts_with(
      "If Dev withdraws, Ada and Ben tie for last in round 1, with 4 votes each."
    )
  )
}

// Whose withdrawal a report or a notice is about.
fn withdrawn_in(words: Str) -> List<Name> {
  names_in(words.cut_text(if words.starts_with("If ") { " withdraws" } else { " " }).0)
}

fn check_reports(election: Election) {
  by_hand = Teller(election)
  contrary = Teller { ..by_hand, favored: alphabet.reversed() }
  for method in Method.all {
    reports = spoilers.find(method, election).map(it => found(method, election, it))
    notices = ties_in_other_recounts(method, election)
    expect reports
      == by_hand.spoilers(method).map(it => minutes.spoiler_report(by_hand, method, it.0))
    expect notices == minutes.ties_in_other_recounts(by_hand, method)

    // If the opposite tie rule would change a recount's winner, its words give the rule.
    for loser in by_hand.rivals(method.winner(election)) {
      if contrary.without(loser).winner(method) == by_hand.without(loser).winner(method) {
        continue
      }

      expect (reports + notices).any(it => withdrawn_in(it).has(loser) and it.contains("alphabet"))
    }
  }
}

test "every figure and tie in a recount is the teller's" (
  voters: List<Spot>,
  cleo: Spot,
  others: (Spot?, Spot?, Spot?, Spot?),
) {
  check_reports(from_spots(voters, cleo, others))
}

test "every figure and tie in a recount is the teller's, on the club's maps" {
  for map in sample_maps() { check_reports(map.election()) }
}

// Swaps Ada with Esme, and Ben with Dev.
fn renamed(name: Name) -> Name { alphabet.reversed()[Int(name)] }

fn names_in(words: Str) -> List<Name> {
  phrases.pieces(words).filter_map(piece => if piece is :name(name) { some(name) } else { none })
}

test "with no tie announced, a report names the same people whatever they're called" {
  for map in club_maps(200) {
    usual = map.election()
    if tie_notices.on_ballots(map) is not none { continue }
    swapped = Election {
      ..usual,
      candidates: usual.candidates.reversed().map(it => Candidate { ..it, name: renamed(it.name) }),
    }

    for method in Method.all.filter(it => tie_notices.in_count(it, usual).is_empty()) {
      for report in all(method, usual).filter(it => not it.words.contains("alphabet")) {
        twin = all(method, swapped).first_where(it => it.spoiler == renamed(report.spoiler))
        expect names_in(twin?.words else "").map(renamed).sorted_by(it => Int(it))
          == names_in(report.words).sorted_by(it => Int(it))
      }
    }
  }
}

test "finding no spoiler is worded by how many are standing" {
  three = on_a_line([(50, 3)], [10, 50, 80])
  expect [three, three.without(:ada), three.without(:ada).without(:cleo)].map(
    it => none_found(:points, it)
  )
    == [
      "Nobody is a spoiler. Recount without each loser in turn, and Ben still wins.",
      "It takes three to have a spoiler. If the loser withdrew, only Ben would be left.",
      "With nobody else standing, there’s nobody to spoil it.",
    ]
}

import ../rules/camps
import ../rules/election { Name }
import ../rules/lineup { Lineup }
import ../rules/point { Point }
import ../rules/samples { Spot, from_spots, on_a_line, sample_maps }
import ../rules/teller { Teller, alphabet }
import ./minutes

fn case_against(loser: Name, method: Method, election: Election) -> Text {
  case_for(method, election, election.candidate(method.winner(election)), election.candidate(loser))
}

test "each method gives its reason for passing over another's winner" {
  election = on_a_line([(10, 4), (60, 2), (80, 3)], [10, 50, 80])
  expect case_against(:ben, :plurality, election).ends_with("where Ada has 4 and Ben has 2.")
  expect case_against(:ben, :runoff, election)
    .starts_with("The runoff drops Ben in round 1, on 2 votes")
  expect case_against(:ada, :runoff, election)
    .ends_with("add 2 votes for Cleo and 0 for Ada, so it ends 5 to 4.")
  expect case_against(:cleo, :points, election)
    .ends_with("bring Ben 7 and Cleo 2, so it ends 11 to 8.")
  expect case_against(:ben, :approval, election).ends_with(
    "Cleo 5 ticks to Ben’s 2. Of the 6 who would rather have Ben, 6 ticked both or neither."
  )
  expect case_against(:cleo, :head_to_head, election).ends_with("Ben beats Cleo 6–3.")
}

test "points can overrule a majority" {
  election = on_a_line([(10, 3), (60, 2)], [10, 50, 80])
  expect case_against(:ada, :points, election).ends_with(
    "Ben gains 4 points on Ada from 2 members, and Ada gains 3 points on Ben from 3 members, so it ends 7 to 6."
  )
  expect case_against(:ben, :runoff, election).contains("Ada starts with 3 votes")
}

test "a gain of one is 1 point, and a tie on points comes after the totals" {
  expect case_against(:ben, :points, on_a_line([(10, 2), (50, 1)], [10, 50]))
    .ends_with("and Ben gains 1 point on Ada from 1 member, so it ends 2 to 1.")
  expect case_against(:ben, :points, on_a_line([(10, 2), (60, 1)], [10, 50, 80]))
    .ends_with("from 1 member, so it ends 4 to 4. That leaves them level, so the alphabet decides.")
}

test "a winner who lost the match between the two isn't said to have won it" {
  election = Lineup([Point(44, 26), Point(39, 40), Point(71, 50)]).election()
  expect case_against(:cleo, :head_to_head, election)
    == "Head-to-head, Ada against Cleo goes 21–24, but every match counts, and Ada wins 1 to "
      + "Cleo’s 1. That leaves them level, so the alphabet decides."
}

test "a drawn match is called a draw, and the totals are then match points" {
  expect case_against(:ada, :head_to_head, on_a_line([(10, 2), (50, 2)], [10, 50, 80]))
    == "Head-to-head, Ben against Ada is drawn 2–2, but every match counts, and Ben has "
      + "3 match points to Ada’s 2."
}

test "exactly half isn't called more than half" {
  expect case_against(:ben, :runoff, on_a_line([(25, 1), (60, 1)], [0, 60]))
    == "In the runoff, no ballot is passed on, so it ends 1 to 1. That leaves them level, so the alphabet decides."
}

test "a runoff's explanation says when the alphabet dropped the loser" {
  election = Lineup([Point(49, 20), Point(49, 26), Point(65, 54)]).election()
  expect case_against(:ben, :runoff, election)
    == "The runoff drops Ben in round 1, on 12 votes, and being a later choice on other ballots is "
      + "no help after that. Ada and Ben were level, so the alphabet decided who went."
}

fn checked_explanations(election: Election) -> List<Text> {
  by_hand = Teller(election)
  var said = List<Text>()
  for method in Method.all {
    for camp in camps.against(method, Method.all, election) {
      theirs = camp.methods.map(other => minutes.reason(by_hand, other, by_hand.winner(method)))
      words = explain(method, camp, election)
      expect words == "{theirs.join(" ")} {minutes.reason(by_hand, method, camp.winner)}"
      said.push(words)
    }
  }

  said
}

test "every figure in an explanation is the teller's" (
  voters: List<Spot>,
  cleo: Spot,
  others: (Spot?, Spot?, Spot?, Spot?),
) {
  _ = checked_explanations(from_spots(voters, cleo, others))
}

test "every kind of explanation comes up on the club's maps, with the teller's figures" {
  said = sample_maps().flat_map(map => checked_explanations(map.election()))
  kinds = [
    "only first choices", "runoff drops", "more than half", "are passed on", "how far apart",
    "lower places", "both or neither", "draw votes away", "every match counts", "alphabet decides",
    "is drawn", "match points", "no ballot is passed", "The one voter",
  ]
  expect kinds.filter(kind => not said.any(it => it.contains(kind))) == []
}

// This takes no view of where ties arise, or of how the minutes word them.
test "whoever would have won with the tie rule on their side is told that it decided" {
  for map in sample_maps() {
    election = map.election()
    by_hand = Teller(election)
    for method in Method.all {
      for loser in by_hand.rivals(by_hand.winner(method)) {
        partial = Teller { ..by_hand, favored: [loser] + alphabet }
        if partial.winner(method) == loser {
          expect case_against(loser, method, election).contains("alphabet")
        }
      }
    }
  }
}

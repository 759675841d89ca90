// Compares the rules with a teller who counts paper ballots, and who shares no code with them.
import ./samples { Spot, from_spots, sample_maps }
import ./spoilers
import ./teller { Teller }

fn compare_with_teller(election: Election) {
  by_hand = Teller(election)
  for method in Method.all {
    expect method.winner(election) == by_hand.winner(method)
    expect spoilers.find(method, election).map(it => (it.name, it.winner_without))
      == by_hand.spoilers(method)

    last = by_hand.final_count(method)
    expect method.tally(election).scores.map(it => (it.name, it.total))
      == last.standing.map(it => (it, last.score(method, it)))
  }
}

test "the teller finds the same winners, spoilers and totals" (
  voters: List<Spot>,
  cleo: Spot,
  others: (Spot?, Spot?, Spot?, Spot?),
) {
  compare_with_teller(from_spots(voters, cleo, others))
}

test "the teller agrees on the club's own maps" {
  for lineup in sample_maps() { compare_with_teller(lineup.election()) }
}

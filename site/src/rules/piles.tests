import ./method { Method }
import ./samples { Spot, from_spots }

test "the piles hold every ballot, and add up to the totals" (
  cleo: Spot,
  others: (Spot?, Spot?, Spot?, Spot?),
  method: Method,
) {
  election = Election {
    ..from_spots([], cleo, others),
    voters: club.usual_members.map(it => it.at),
  }

  piles = sort(club.usual_members, election, method.marking)
  expect piles.sum(pile => pile.members.size) == 45
  for count in method.counts(election) {
    rows = piles.map(pile => count.election.candidates.map(it => pile.marks(count, it)))
    for i, score in count.tally().scores { expect rows.sum(row => row[i]) == score.total }
  }
}

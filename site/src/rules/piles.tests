import ./method { Method }
import ./samples { Spot, from_spots }

test "the piles hold every ballot, and add up to the totals" (
  cleo: Spot,
  others: (Spot?, Spot?, Spot?, Spot?),
  method: Method,
) {
  election = Election { ..from_spots([], cleo, others), voters: club.voters }
  piles = sort(election, method.marking)
  expect piles.sum(pile => pile.members.size) == 45
  for count in method.counts(election) {
    rows = piles.map(pile => pile.marks(count))
    for i, score in count.tally().scores { expect rows.sum(row => row[i]) == score.total }
  }
}

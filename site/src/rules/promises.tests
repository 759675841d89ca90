// Compares the rules with a teller who counts paper ballots, and who shares no code with them.
import ./election { Name }
import ./samples { Spot, from_spots }
import ./spoilers

data Paper { order: List<Name>, ticked: List<Name> }

fn papers_of(election: Election) -> List<Paper> {
  election.voters.map(voter => {
    by_distance = election.candidates
      .map(it => ((it.at.x - voter.x).pow(2) + (it.at.y - voter.y).pow(2), it.name))
      .sorted_by(it => it.0)
    Paper {
      order: by_distance.map(it => it.1),
      ticked: by_distance.filter(it => it.0 <= election.reach.pow(2)).map(it => it.1),
    }
  })
}

fn votes(papers: [Paper], name: Name, among: [Name]) -> Int {
  papers.count(paper => paper.order.first_where(it => among.has(it)) == name)
}

fn score(method: Method, papers: [Paper], name: Name, among: [Name]) -> Int {
  match method {
    :plurality | :runoff => votes(papers, name, among)
    :points =>
      papers.sum(paper => paper.order.filter(it => among.has(it)).reversed().find(name) else 0)
    :approval => papers.count(paper => paper.ticked.has(name))
    :head_to_head =>
      among.count(it => votes(papers, name, [name, it]) > votes(papers, it, [name, it]))
  }
}

// The teller's runoff doesn't stop early at a majority, which should make no difference.
fn tell(method: Method, papers: [Paper], among: [Name]) -> Name {
  order = among.sorted_by(name => (-score(method, papers, name, among), name.label))
  if method == :runoff and among.size > 1 { return tell(method, papers, order[..order.size - 1]) }
  order[0]
}

test "the teller finds the same winners and spoilers" (
  voters: List<Spot>,
  cleo: Spot,
  others: (Spot?, Spot?, Spot?, Spot?),
) {
  election = from_spots(voters, cleo, others)
  papers = papers_of(election)
  names = election.candidates.map(it => it.name)
  for method in Method.all {
    winner = tell(method, papers, names)
    expect method.winner(election) == winner

    recounts = names
      .filter(it => it != winner)
      .map(loser => (loser, tell(method, papers, names.filter(it => it != loser))))
    expect spoilers.find(method, election).map(it => (it.name, it.winner_without))
      == recounts.filter(it => it.1 != winner)
  }
}

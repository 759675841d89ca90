// A teller who counts paper ballots. Tests compare the page with her, so she uses none of its code.
import ./election { Election, Name }
import ./method { Method }

pub const alphabet: List<Name> = [:ada, :ben, :cleo, :dev, :esme]

pub data Paper { order: List<Name>, ticked: List<Name> }

// `favored` is the order in which she settles a tie between totals.
pub data Teller { papers: List<Paper>, standing: List<Name>, favored: List<Name> = alphabet }

// `on_ballots` is the order in which a voter ranks those who are equally near.
pub fn Teller.new(election: Election, on_ballots: [Name] = alphabet) -> Teller {
  papers = election.voters.map(voter => {
    by_distance = election.candidates
      .map(it => ((it.at.x - voter.x).pow(2) + (it.at.y - voter.y).pow(2), it.name))
      .sorted_by(it => (it.0, place_of(it.1, on_ballots)))
    Paper {
      order: by_distance.map(it => it.1),
      ticked: by_distance.filter(it => it.0 <= election.reach.pow(2)).map(it => it.1),
    }
  })

  Teller { papers, standing: election.candidates.map(it => it.name) }
}

fn place_of(name: Name, order: [Name]) -> Int { order.find(name) else panic("it has every name") }

pub fn Paper.points(self, name: Name) -> Int { @order.size - 1 - place_of(name, @order) }

// She strikes everyone else off the papers.
pub fn Teller.among(self, names: [Name]) -> Teller {
  papers = @papers.map(paper => Paper {
    order: paper.order.filter(it => names.has(it)),
    ticked: paper.ticked.filter(it => names.has(it)),
  })

  Teller { papers, standing: @standing.filter(it => names.has(it)), favored: @favored }
}

pub fn Teller.rivals(self, name: Name) -> List<Name> { @standing.filter(it => it != name) }

pub fn Teller.without(self, name: Name) -> Teller { @among(@rivals(name)) }

pub fn Teller.ranking_above(self, one: Name, other: Name) -> Int {
  @papers.count(paper => paper.points(one) > paper.points(other))
}

pub fn Teller.beats(self, one: Name, other: Name) -> Bool {
  @ranking_above(one, other) > @ranking_above(other, one)
}

pub fn Teller.draws(self, one: Name, other: Name) -> Bool {
  one != other and @ranking_above(one, other) == @ranking_above(other, one)
}

pub fn Teller.has_draw(self) -> Bool {
  @standing.any(one => @standing.any(other => @draws(one, other)))
}

pub fn Teller.votes(self, name: Name) -> Int { @papers.count(paper => paper.order[0] == name) }

// For the runoff, this is the score in the round that she's counting.
pub fn Teller.score(self, method: Method, name: Name) -> Int {
  match method {
    :plurality | :runoff => @votes(name)
    :points => @papers.sum(paper => paper.points(name))
    :approval => @papers.count(paper => paper.ticked.has(name))
    :head_to_head if @has_draw() =>
      @rivals(name).sum(rival => 1 + Int(@beats(name, rival)) - Int(@beats(rival, name)))
    :head_to_head => @standing.count(rival => @beats(name, rival))
  }
}

pub fn Teller.best_first(self, method: Method) -> List<Name> {
  @standing
    .map(name => (name, @score(method, name)))
    .sorted_by(it => (-it.1, place_of(it.0, @favored)))
    .map(it => it.0)
}

pub fn Teller.last(self) -> Name { @best_first(:runoff)[@standing.size - 1] }

// Here her runoff doesn't stop early at a majority, which should make no difference.
pub fn Teller.winner(self, method: Method) -> Name {
  if method == :runoff and @standing.size > 1 { return @without(@last()).winner(method) }
  @best_first(method)[0]
}

// Each spoiler, and who wins without them.
pub fn Teller.spoilers(self, method: Method) -> List<(Name, Name)> {
  winner = @winner(method)
  @rivals(winner).map(it => (it, @without(it).winner(method))).filter(it => it.1 != winner)
}

// The rounds that the club would sit through.
pub fn Teller.rounds(self) -> List<Teller> {
  if @standing.size <= 2 or @standing.any(it => @votes(it) > @papers.size / 2) { return [self] }
  [self] + @without(@last()).rounds()
}

pub fn Teller.final_count(self, method: Method) -> Teller {
  if method != :runoff { return self }
  rounds = @rounds()
  rounds[rounds.size - 1]
}

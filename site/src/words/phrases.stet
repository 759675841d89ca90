// Small pieces of English that the essay's sentences are built from.
import ../rules/election { Candidate, Election, Name }
import ../rules/matches
import ../rules/method { Method }

pub fn listed(items: [Text], joiner: Str = "and") -> Text {
  if items.size <= 1 { return items.join("") }
  "{items[..items.size - 1].join(", ")} {joiner} {items[items.size - 1]}"
}

pub fn names(people: [Name]) -> Text { listed(people.map(name => "{name.label}")) }

expect names([:ada]) == "Ada" and names([:ada, :ben, :dev]) == "Ada, Ben and Dev"

pub fn any_of(people: [Name]) -> Text {
  claim every name in people { result.contains(name.label) }

  // Nobody else is named. An election has at most four losers.
  claim match people {
    [a] => result == a.label
    [a, b] => result == "{a.label} or {b.label}"
    [a, b, c] => result == "{a.label}, {b.label} or {c.label}"
    [a, b, c, d] => result == "{a.label}, {b.label}, {c.label} or {d.label}"
    else => true
  }

  listed(people.map(name => "{name.label}"), joiner: "or")
}

expect any_of([:ada, :esme]) == "Ada or Esme" and any_of([:ada, :ben, :dev]) == "Ada, Ben or Dev"

pub type Piece = words(Text) | name(Name)

// Picks the candidates' names out of a sentence, so that they can be drawn in their colors.
pub fn pieces(sentence: Str) -> List<Piece> {
  var found: List<Piece> = [:words(sentence)]
  for name in Name.all { found = found.flat_map(piece => pick_out(name, piece)) }
  found
}

fn pick_out(name: Name, piece: Piece) -> List<Piece> {
  :words(words) = piece else return [piece]
  var found = List<Piece>()
  for i, part in words.split_text(name.label) {
    if i > 0 { found.push(:name(name)) }
    if not part.is_empty() { found.push(:words(part)) }
  }

  found
}

expect pieces("") == [] and pieces("Dev or Dev") == [:name(:dev), :words(" or "), :name(:dev)]
expect pieces("Ben beats Ada.") == [:name(:ben), :words(" beats "), :name(:ada), :words(".")]

pub table title(method: Method) -> Str {
  :plurality    => "Plurality"
  :runoff       => "Runoff"
  :points       => "Points"
  :approval     => "Approval"
  :head_to_head => "Head-to-head"
}

// A total in whatever the method counts in this election.
pub fn amount(method: Method, election: Election, total: Int) -> Text {
  match method {
    :plurality | :runoff => votes(total)
    :points => points(total)
    :approval => total.with_noun("approval", "approvals")
    :head_to_head if matches.has_draw(election) => total.with_noun("match point", "match points")
    :head_to_head => total.with_noun("win", "wins")
  }
}

pub fn votes(total: Int) -> Text { total.with_noun("vote", "votes") }

pub fn points(total: Int) -> Text { total.with_noun("point", "points") }

pub fn members(total: Int) -> Text { total.with_noun("member", "members") }

// Names some methods, to begin a sentence.
pub fn titles(methods: [Method]) -> Text {
  listed(methods.map(it => if it == methods[0] { "{title(it)}" } else { title(it).lower_ascii() }))
}

expect titles([:plurality, :head_to_head]) == "Plurality and head-to-head"

// The two figures of a match, with `one`'s first.
pub fn match_score(election: Election, one: Candidate, other: Candidate) -> Text {
  "{matches.support(election, one, other)}–{matches.support(election, other, one)}"
}

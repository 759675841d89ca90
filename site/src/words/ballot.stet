// Puts one member's ballot into words.
import ../rules/club { Member }
import ../rules/count { Marking }
import ../rules/election { Election }
import ./phrases

pub fn caption(election: Election, member: Member, marking: Marking?) -> Text {
  if member.is_home { return "{member.name} is at home, and casts no ballot." }
  if marking != :approval { return ranking(election, member) }
  "{ranking(election, member)} {approvals(election, member)}"
}

fn ranking(election: Election, member: Member) -> Text {
  ranked = election.ranking(member.at)
  decimals = decimals_for(ranked.map(it => member.at.squared_distance(it.at)))
  places = ranked.map(it => "{it.name.label} {paces(member.at.squared_distance(it.at), decimals)}")
  "{member.name}’s ranking, in paces: {places.join(", ")}."
}

type Decimals = Int where 2 <= it <= 3

// Two distances may look equal only if they tie. A third decimal is enough anywhere on the map.
fn decimals_for(squares: [Int]) -> Decimals {
  looks_tied =
    squares.any(one => squares.any(other => one != other and paces(one, 2) == paces(other, 2)))
  if looks_tied { 3 } else { 2 }
}

fn paces(square: Int, decimals: Decimals) -> Text { F64(square).sqrt().to_fixed(decimals) }

fn approvals(election: Election, member: Member) -> Text {
  approved = election.candidates.filter(it => election.approves(member.at, it)).map(it => it.name)
  "Approves of {if approved.is_empty() { "nobody" } else { phrases.names(approved) }}."
}

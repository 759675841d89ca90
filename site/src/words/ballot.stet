// Puts one member's ballot into words.
import ../rules/club { Member }
import ../rules/election { Election }
import ./phrases

pub fn ranking(election: Election, member: Member) -> Text {
  places = election.ranking(member.at).map(candidate => {
    paces = F64(member.at.squared_distance(candidate.at)).sqrt()
    "{candidate.name.label} {paces.to_fixed(2)}"
  })

  "{member.name}’s ranking, in paces: {places.join(", ")}."
}

pub fn approvals(election: Election, member: Member) -> Text {
  approved = election.candidates.filter(it => election.approves(member.at, it)).map(it => it.name)
  "Approves of {if approved.is_empty() { "nobody" } else { phrases.names(approved) }}."
}

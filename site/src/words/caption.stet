// Every sentence of a map's caption.
import ../rules/absence
import ../rules/club { Member, MemberNumber }
import ../rules/count { Marking }
import ../rules/election { Election }
import ../rules/lineup { Lineup }
import ../rules/method { Method }
import ../rules/ties
import ./phrases

pub const before_guess = "Guess the winner, and then the candidates are yours to move."

// For when no ballot is shown. There's no marking if head-to-head has no match to count.
pub fn invitation(marking: Marking?) -> Text {
  start = if marking is some(shown) { "{legend(shown)} " } else { "" }
  "{start}Drag a candidate, or point at a member to read their ballot."
}

table legend(marking: Marking) -> Str {
  :first_choice => "Each dot shows who gets its vote."
  :points       => "Each dot is sliced by the points it gives."
  :approval     => "Each dot ticks every ring that it’s in."
}

// What can be done next, after a ballot.
pub type Hint = pick_by_keys | drag_members

// A member's ballot. With a `method`, it goes on to say who would win by it if they stayed home.
pub fn of_member(
  lineup: Lineup,
  number: MemberNumber,
  marking: Marking?,
  method: Method?,
  hint: Hint?,
) -> Text {
  var words = ballot(lineup.election(), lineup.club.members[number], marking)
  if method is some(shown) and if_home(shown, lineup, number) is some(answer) {
    words.add(" {answer}")
  }

  if hint is some(it) { words.add(" {advice(it)}") }
  words
}

table advice(hint: Hint) -> Str {
  :pick_by_keys => "The arrow keys pick another member."
  :drag_members => "Drag any member to move them."
}

fn ballot(election: Election, member: Member, marking: Marking?) -> Text {
  if member.is_home { return "{member.name} is at home, and casts no ballot." }
  if marking != :approval { return ranking(election, member) }
  "{ranking(election, member)} {approvals(election, member)}"
}

const tie_notice = " That count has a tie, which the alphabet settles."

// Says who would win if this member stayed home, unless they're at home already.
fn if_home(method: Method, lineup: Lineup, number: MemberNumber) -> Text? {
  spec who = lineup.club.members[number].name
  spec after = absence.once_home(lineup, number)
  spec was = method.winner(lineup.election())
  spec would_be = method.winner(after)
  spec ending = if ties.in_count(method, after).size > 0 { tie_notice } else { "" }
  claim (result is none) == lineup.club.members[number].is_home
  claim if result is some(words) {
    if not lineup.club.can_send_home(number) {
      words == "{who} is the only voter, and can’t stay home."
    } else if would_be == was {
      words == "If {who} stayed home, {was.label} would still win.{ending}"
    } else {
      words == "If {who} stayed home, {would_be.label} would win instead of {was.label}.{ending}"
    }
  }

  member = lineup.club.members[number]
  if member.is_home { return none }
  recount = absence.recount(method, lineup, number)
    else return "{member.name} is the only voter, and can’t stay home."
  winner = method.winner(lineup.election())
  outcome = if recount.winner == winner { "still win" } else { "win instead of {winner.label}" }
  notice = if recount.has_tie { tie_notice } else { "" }
  "If {member.name} stayed home, {recount.winner.label} would {outcome}.{notice}"
}

fn ranking(election: Election, member: Member) -> Text {
  ranked = election.ranking(member.at)
  decimals = decimals_for(ranked.map(it => member.at.squared_distance(it.at)))
  places = ranked.map(it => "{it.name.label} {paces(member.at.squared_distance(it.at), decimals)}")
  "{member.name}’s ranking, in paces: {places.join(", ")}."
}

type Decimals = Int where 2 <= it <= 3

// Two distances may look equal only if they tie. A third decimal is enough anywhere on the map.
fn decimals_for(squares: [Int]) -> Decimals {
  looks_tied =
    squares.any(one => squares.any(other => one != other and paces(one, 2) == paces(other, 2)))
  if looks_tied { 3 } else { 2 }
}

fn paces(square: Int, decimals: Decimals) -> Text { F64(square).sqrt().to_fixed(decimals) }

fn approvals(election: Election, member: Member) -> Text {
  approved = election.candidates.filter(it => election.approves(member.at, it)).map(it => it.name)
  "Approves of {if approved.is_empty() { "nobody" } else { phrases.names(approved) }}."
}

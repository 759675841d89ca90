// Announces each tie, together with the rule that settled it.
import ../rules/election { Election }
import ../rules/lineup { Lineup }
import ../rules/matches
import ../rules/method { Method }
import ../rules/ties { Ruling }
import ./phrases { amount, listed, names, votes }

const rule = "The club’s rule favors the name that comes earlier in the alphabet"

// The shading holds thousands of elections, so their ties are announced all at once.
pub const in_shading = "{rule}. A spot that loses by a tie isn’t shaded."

pub fn in_count(method: Method, election: Election) -> List<Text> {
  spec rulings = ties.in_count(method, election)
  claim result.size == rulings.size
  claim every i, ruling in rulings { result[i] == announce(method, election, ruling) }

  ties.in_count(method, election).map(ruling => announce(method, election, ruling))
}

fn announce(method: Method, election: Election, ruling: Ruling) -> Text {
  claim result.contains(rule)
  claim match ruling {
    :elects(tie) => result.ends_with("{tie.picked.label} wins.")
    :drops(tie, _) => result.ends_with("{tie.picked.label} is dropped.")
  }

  match ruling {
    :elects(tie) => "{names(tie.names)} tie for first, with {amount(method, election, tie.total)} each. {rule}, so {tie.picked.label} wins."
    :drops(tie, round) => "{names(tie.names)} tie for last in round {round}, with {votes(tie.total)} each. {rule}, so {tie.picked.label} is dropped."
  }
}

const draw_rule =
  "A draw is half a win for each, and the alphabet doesn’t settle it. To keep whole "
    + "numbers, this count is in match points: 2 for a win and 1 for a draw. The highest total wins, "
    + "and then the alphabet."

// A draw isn't a tie that the alphabet settles, so it's kept out of `in_count`, which recounts use.
pub fn on_draws(method: Method, election: Election) -> Text? {
  claim (result is not none) == (method == :head_to_head and matches.has_draw(election))
  claim if result is some(notice) { notice.ends_with(draw_rule) }

  if method != :head_to_head { return none }
  pairs = matches.drawn(election)
    .map(bout => bout.candidates.map(it => "{it.name.label}").join(" against "))
  if pairs.is_empty() { return none }
  subject = if pairs.size == 1 { "One match is" } else { "{pairs.size} matches are" }
  half = election.voters.size / 2
  "{subject} drawn {half}–{half}: {listed(pairs)}. {draw_rule}"
}

pub fn on_ballots(lineup: Lineup) -> Text? {
  claim (result is not none) == any member in lineup.club.members {
    not member.is_home and ties.is_torn(lineup.election(), member.at)
  }

  claim if result is some(notice) { notice.contains(rule) }

  election = lineup.election()
  torn = lineup.club.voters().filter(it => ties.is_torn(election, it.at)).map(it => it.name)
  if torn.is_empty() { return none }
  who = match torn.size {
    1 => "{torn[0]} is"
    2..=4 => "{listed(torn)} are each"
    else => "{torn.size} members are each"
  }

  "{who} exactly as near to one candidate as to another. {rule}, so that one is ranked higher."
}

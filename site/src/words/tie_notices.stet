// Announces each tie, together with the rule that settled it.
import ../rules/club
import ../rules/election { Election }
import ../rules/method { Method }
import ../rules/runoff
import ../rules/ties
import ./phrases { amount, listed, names, votes }

const rule = "The club’s rule favors the name that comes earlier in the alphabet"

pub fn in_count(method: Method, election: Election) -> List<Text> {
  var notices = if method == :runoff { for_last(election) } else { List<Text>() }
  if ties.for_first(method, election) is some(tie) {
    notices.push(
      "{names(tie.names)} tie for first, with {amount(method, tie.total)} each. {rule}, so {tie.picked.label} wins."
    )
  }

  notices
}

fn for_last(election: Election) -> List<Text> {
  rounds = runoff.rounds(election)
  var notices = List<Text>()

  // Nobody is dropped after the last round.
  for i, round in rounds[..rounds.size - 1] {
    tie = ties.for_last(round) else continue
    notices.push(
      "{names(tie.names)} tie for last in round {i + 1}, with {votes(tie.total)} each. {rule}, so {tie.picked.label} is dropped."
    )
  }

  notices
}

pub fn on_ballots(election: Election) -> Text? {
  torn = club.members.filter(it => ties.is_torn(election, it.at)).map(it => it.name)
  if torn.is_empty() { return none }
  who = match torn.size {
    1 => "{torn[0]} is"
    2..=4 => "{listed(torn)} are each"
    else => "{torn.size} members are each"
  }

  "{who} exactly as near to one candidate as to another. {rule}, so that one is ranked higher."
}

// Says what the recounts found.
import ../rules/election { Election, Name }
import ../rules/method { Method }
import ../rules/spoilers { Spoiler }
import ./phrases { amount }
import ./tie_notices

pub data Report { key spoiler: Name, words: Text }

pub fn all(method: Method, election: Election) -> List<Report> {
  spec named = spoilers.find(method, election)
  claim result.size == named.size
  claim every i, spoiler in named {
    result[i].spoiler == spoiler.name and result[i].words == found(method, election, spoiler)
  }

  spoilers.find(method, election)
    .map(it => Report { spoiler: it.name, words: found(method, election, it) })
}

pub fn found(method: Method, election: Election, spoiler: Spoiler) -> Text {
  require election.candidates.size >= 3
  spec notices = tie_notices.in_count(method, election.without(spoiler.name))
  claim result.ends_with(notices.map(notice => " In that recount, {notice}").join(""))

  recount = election.without(spoiler.name)
  totals = method.tally(recount)

  // At least two are left, so somebody comes second.
  prove totals.scores.size >= 2 and totals.scores[0].name != totals.scores[1].name
  second = totals.runner_up() else never
  chasing = match totals.names_on(second.total).filter(it => it != spoiler.winner_without) {
    [alone] => "{alone.label}’s {second.total}"
    level => "{second.total} each for {phrases.names(level)}"
  }

  name = spoiler.name.label
  finding = "{name} is a spoiler. Recount without {name}, and {spoiler.winner_without.label} wins "
    + "instead of {method.winner(election).label}, with {amount(method, recount, totals.leader().total)} "
    + "to {chasing}."
  ties = tie_notices.in_count(method, recount).map(notice => " In that recount, {notice}")
  finding + ties.join("")
}

pub fn none_found(method: Method, election: Election) -> Text {
  winner = method.winner(election).label
  match election.candidates.size {
    1 => "With nobody else standing, there’s nobody to spoil it."
    2 => "It takes three to have a spoiler. If the loser withdrew, only {winner} would be left."
    else => "Nobody is a spoiler. Recount without each loser in turn, and {winner} still wins."
  }
}

// The alphabet can clear a loser as well as make a spoiler. A spoiler's ties are in their report.
pub fn ties_in_other_recounts(method: Method, election: Election) -> List<Text> {
  spec ties = withdrawals_by_notice(method, election).entry_list()
  claim result.size == ties.size
  claim every i, tie in ties {
    result[i] == "If {phrases.any_of(tie.value)} withdraws, {tie.key}"
  }

  withdrawals_by_notice(method, election)
    .map((notice, names) => "If {phrases.any_of(names)} withdraws, {notice}")
}

// Each notice comes once, where it first comes up, with everyone whose withdrawal leads to it.
fn withdrawals_by_notice(method: Method, election: Election) -> Map<Text, List<Name>> {
  claim every name in spoilers.cleared(method, election) {
    is_listed(result, name, tie_notices.in_count(method, election.without(name)))
  }

  // No notice is made up, and nobody is listed under a tie that their recount doesn't have.
  claim every notice, names in result {
    names.size >= 1 and every name in names {
      spoilers.cleared(method, election).has(name)
        and tie_notices.in_count(method, election.without(name)).has(notice)
    }
  }

  var withdrawals = Map<Text, List<Name>>()
  cleared = spoilers.cleared(method, election)
  for i, name in cleared {
    invariant every done in cleared[..i] {
      is_listed(withdrawals, done, tie_notices.in_count(method, election.without(done)))
    }

    spec before = withdrawals
    notices = tie_notices.in_count(method, election.without(name))
    for j, notice in notices {
      invariant is_listed(withdrawals, name, notices[..j])
      invariant every earlier, names in before {
        withdrawals.get(earlier) is some(now) and every it in names { now.has(it) }
      }

      withdrawals.get_or_insert(notice, []).push(name)
    }
  }

  withdrawals
}

spec fn is_listed(withdrawals: Map<Text, List<Name>>, name: Name, notices: [Text]) -> Bool {
  every notice in notices { withdrawals.get(notice) is some(names) and names.has(name) }
}

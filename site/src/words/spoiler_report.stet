// Says what the recounts found.
import ../rules/election { Election, Name }
import ../rules/method { Method }
import ../rules/spoilers { Spoiler }
import ./phrases { amount }
import ./tie_notices

pub data Report { key spoiler: Name, words: Text }

pub fn all(method: Method, election: Election) -> List<Report> {
  spec named = spoilers.find(method, election)
  claim result.size == named.size
  claim every i, spoiler in named {
    result[i].spoiler == spoiler.name and result[i].words == found(method, election, spoiler)
  }

  spoilers.find(method, election)
    .map(it => Report { spoiler: it.name, words: found(method, election, it) })
}

pub fn found(method: Method, election: Election, spoiler: Spoiler) -> Text {
  require election.candidates.size >= 3
  spec notices = tie_notices.in_count(method, election.without(spoiler.name))
  claim result.ends_with(notices.map(notice => " In that recount, {notice}").join(""))

  recount = election.without(spoiler.name)
  totals = method.tally(recount)
  prove totals.scores.size >= 2 and totals.scores[0].name != totals.scores[1].name
  second = totals.runner_up() else never
  chasing = match totals.names_on(second.total).filter(it => it != spoiler.winner_without) {
    [alone] => "{alone.label}’s {second.total}"
    level => "{second.total} each for {phrases.names(level)}"
  }

  name = spoiler.name.label
  finding = "{name} is a spoiler. Recount without {name}, and {spoiler.winner_without.label} wins "
    + "instead of {method.winner(election).label}, with {amount(method, totals.leader().total)} "
    + "to {chasing}."
  ties = tie_notices.in_count(method, recount).map(notice => " In that recount, {notice}")
  finding + ties.join("")
}

pub fn none_found(method: Method, election: Election) -> Text {
  winner = method.winner(election).label
  match election.candidates.size {
    1 => "With nobody else standing, there’s nobody to spoil it."
    2 => "It takes three to have a spoiler. If the loser withdrew, only {winner} would be left."
    else => "Nobody is a spoiler. Recount without each loser in turn, and {winner} still wins."
  }
}

// The alphabet can clear a loser as well as make a spoiler. A spoiler's ties are in their report.
pub fn ties_in_other_recounts(method: Method, election: Election) -> List<Text> {
  claim every name in spoilers.cleared(method, election) {
    every notice in tie_notices.in_count(method, election.without(name)) {
      any said in result { said == "If {name.label} withdraws, {notice}" }
    }
  }

  // No notice is made up.
  claim every said in result {
    any name in spoilers.cleared(method, election) {
      any notice in tie_notices.in_count(method, election.without(name)) {
        said == "If {name.label} withdraws, {notice}"
      }
    }
  }

  var notices = List<Text>()
  for name in spoilers.cleared(method, election) {
    for notice in tie_notices.in_count(method, election.without(name)) {
      notices.push("If {name.label} withdraws, {notice}")
    }
  }

  notices
}

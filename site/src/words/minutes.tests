// The teller's minutes: what the page should say, with every name and figure taken from her papers.
// They use none of the page's own phrases or counts.
import ../rules/election { Name }
import ../rules/method { Method }
import ../rules/teller { Teller }

fn counted(number: Int, noun: Str) -> Text { "{number} {noun}{if number == 1 { "" } else { "s" }}" }

table unit(method: Method) -> Str {
  :plurality or :runoff => "vote"
  :points               => "point"
  :approval             => "approval"
  :head_to_head         => "win"
}

fn series(items: [Text]) -> Text {
  match items.size {
    0..=2 => items.join(" and ")
    else => "{items[0]}, {series(items[1..])}"
  }
}

pub fn ties(teller: Teller, method: Method) -> List<Text> {
  rule = "The club’s rule favors the name that comes earlier in the alphabet"
  rounds: List<Teller> = if method == :runoff { teller.rounds() } else { [teller] }
  var notices = List<Text>()
  for i, round in rounds {
    (name, place, fate) = if i == rounds.size - 1 {
      (teller.winner(method), Text("first"), "wins")
    } else {
      (round.last(), "last in round {i + 1}", "is dropped")
    }

    total = round.score(method, name)
    level = round.standing.filter(it => round.score(method, it) == total).map(it => "{it.label}")
    if level.size == 1 { continue }
    notices.push(
      "{series(level)} tie for {place}, with {counted(total, unit(method))} each. {rule}, so {name.label} {fate}."
    )
  }

  notices
}

pub fn spoiler_report(teller: Teller, method: Method, spoiler: Name) -> Text {
  recount = teller.without(spoiler)
  last = recount.final_count(method)
  (first, second) = (recount.winner(method), last.best_first(method)[1])
  "{spoiler.label} is a spoiler. Recount without {spoiler.label}, and {first.label} wins instead of "
    + "{teller.winner(method).label}, with {counted(last.score(method, first), unit(method))} to "
    + "{second.label}’s {last.score(method, second)}."
    + ties(recount, method).map(it => " In that recount, {it}").join("")
}

pub fn ties_in_other_recounts(teller: Teller, method: Method) -> List<Text> {
  winner = teller.winner(method)
  teller.rivals(winner)
    .filter(loser => teller.without(loser).winner(method) == winner)
    .flat_map(
      loser => ties(teller.without(loser), method).map(it => "If {loser.label} withdraws, {it}")
    )
}

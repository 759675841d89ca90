// The teller's minutes: what the page should say, with every name and figure taken from her papers.
// They use none of the page's own phrases or counts.
import ../rules/election { Name }
import ../rules/method { Method }
import ../rules/teller { Teller, alphabet }

fn counted(number: Int, noun: Str) -> Text {
  "{number.with_commas()} {noun}{if number == 1 { "" } else { "s" }}"
}

table unit(method: Method, has_draw: Bool) -> Str {
  :plurality or :runoff | _     => "vote"
  :points               | _     => "point"
  :approval             | _     => "approval"
  :head_to_head         | false => "win"
  :head_to_head         | true  => "match point"
}

fn series(items: [Text]) -> Text {
  match items.size {
    0..=2 => items.join(" and ")
    else => "{items[0]}, {series(items[1..])}"
  }
}

fn scoreline(teller: Teller, one: Name, other: Name) -> Text {
  "{teller.ranking_above(one, other)}–{teller.ranking_above(other, one)}"
}

// Everyone who has this candidate's total, the candidate included.
fn level_with(teller: Teller, method: Method, name: Name) -> List<Text> {
  total = teller.score(method, name)
  teller.standing.filter(it => teller.score(method, it) == total).map(it => "{it.label}")
}

pub fn verdict(teller: Teller, method: Method, reach: Int) -> Text {
  winner = teller.winner(method)
  if teller.standing.size == 1 { return "{winner.label} wins unopposed." }

  (total, cast) = (teller.final_count(method).score(method, winner), teller.papers.size)
  share = "{winner.label} wins with {if cast == 1 { "the only vote" } else { "{total} of the {cast} votes" }}"
  match method {
    :plurality if total > cast / 2 => "{share}, an outright majority."
    :plurality => {
      others = teller.papers.count(it => it.order[0] != winner)
      "{share}, although {counted(others, "member")} wanted someone else."
    }
    :runoff => {
      rounds = teller.rounds()
      if rounds.size == 1 {
        return "{share} at the first count, so nobody has to be dropped."
      }

      drops = List.filled_by(rounds.size - 1, i => "Round {i + 1} drops {transfer(rounds[i])}. ")
      "{drops.join("")}{share} in round {rounds.size}."
    }
    :points => "{winner.label} wins with {counted(total, "point")}: {places_won(teller, winner)}."
    :approval => {
      start = if cast == 1 {
        "{winner.label} wins {["without", "with"][total]} the approval of the only member who votes."
      } else {
        "{winner.label} wins with the approval of {total} of the {cast} members{if cast == 45 { "" } else { " who vote" }}."
      }

      blanks = teller.papers.count(it => it.ticked.is_empty())
      if blanks == 0 { return start }
      "{start} With nobody inside {reach} paces, {counted(blanks, "member")} left the ballot blank."
    }
    :head_to_head => tournament(teller, winner)
  }
}

// She picks up the dropped candidate's papers, and reads their second lines.
fn transfer(round: Teller) -> Text {
  dropped = round.last()
  passed = round.papers.filter(it => it.order[0] == dropped).map(it => it.order[1])
  if passed.is_empty() { return "{dropped.label}, who has no votes to pass on" }
  gains = round.standing
    .filter(name => passed.has(name))
    .map(name => "{counted(passed.count(it => it == name), "vote")} to {name.label}")
  "{dropped.label}, passing {series(gains)}"
}

fn places_won(teller: Teller, name: Name) -> Text {
  var sums = List<Text>()
  for line, place in ["first", "second", "third", "fourth"] {
    papers = teller.papers.filter(it => it.order.get(line) == name and it.points(name) > 0)
    if papers.first() is some(paper) {
      sums.push("{papers.size} × {paper.points(name)} for coming {place}")
    }
  }

  series(sums)
}

fn tournament(teller: Teller, winner: Name) -> Text {
  rivals = teller.rivals(winner)
  if rivals.all(it => teller.beats(winner, it)) {
    results = rivals.map(it => "{scoreline(teller, winner, it)} against {it.label}")
    return "{winner.label} wins every match: {series(results)}."
  }

  lost = series(
    rivals
      .filter(it => teller.beats(it, winner))
      .map(it => "{scoreline(teller, winner, it)} to {it.label}")
  )
  drawn = series(
    rivals
      .filter(it => teller.draws(it, winner))
      .map(it => "{scoreline(teller, winner, it)} with {it.label}")
  )
  setbacks = match (lost, drawn) {
    (_, "") => "loses {lost}"
    ("", _) => "draws {drawn}"
    else => "loses {lost}, and draws {drawn}"
  }

  total = counted(teller.score(:head_to_head, winner), unit(:head_to_head, teller.has_draw()))
  most = if teller.has_draw() { 2 * rivals.size } else { rivals.size }
  "{circle(teller, winner)}{winner.label} is elected with {total} out of {most}. {winner.label} {setbacks}."
}

// She lists every circle of three that begins with the winner, and reads out the first by name.
fn circle(teller: Teller, winner: Name) -> Text {
  if not teller.standing.all(it => teller.standing.any(rival => teller.beats(rival, it))) {
    return ""
  }

  (second, third) = teller.standing
      .flat_map(one => teller.standing.map(other => (one, other)))
      .filter(
        it => teller.beats(winner, it.0) and teller.beats(it.0, it.1) and teller.beats(it.1, winner)
      )
      .min_by(it => "{it.0.label} {it.1.label}")
    else return ""
  steps = [
    defeat(teller, winner, second),
    defeat(teller, second, third),
    defeat(teller, third, winner),
  ]
  "Nobody beats everybody, because the majorities run in a circle: {series(steps)}. "
}

fn defeat(teller: Teller, winner: Name, loser: Name) -> Text {
  "{winner.label} beats {loser.label} {scoreline(teller, winner, loser)}"
}

pub fn ties(teller: Teller, method: Method) -> List<Text> {
  rule = "The club’s rule favors the name that comes earlier in the alphabet"
  rounds: List<Teller> = if method == :runoff { teller.rounds() } else { [teller] }
  var notices = List<Text>()
  for i, round in rounds {
    (name, place, fate) = if i == rounds.size - 1 {
      (teller.winner(method), Text("first"), "wins")
    } else {
      (round.last(), "last in round {i + 1}", "is dropped")
    }

    total = round.score(method, name)
    level = level_with(round, method, name)
    if level.size == 1 { continue }
    notices.push(
      "{series(level)} tie for {place}, with {counted(total, unit(method, teller.has_draw()))} each. {rule}, so {name.label} {fate}."
    )
  }

  notices
}

pub fn draws(teller: Teller, method: Method) -> List<Text> {
  var pairs = List<Text>(), score = ""
  for i, one in teller.standing {
    for other in teller.standing[i + 1..].filter(it => teller.draws(one, it)) {
      pairs.push("{one.label} against {other.label}")
      score = scoreline(teller, one, other)
    }
  }

  if method != :head_to_head or pairs.is_empty() { return [] }
  start = if pairs.size > 1 { "{pairs.size} matches are" } else { "One match is" }
  [
    "{start} drawn {score}: {series(pairs)}. A draw is half a win for each, and the alphabet "
      + "doesn’t settle it. To keep whole numbers, this count is in match points: 2 for a win and 1 "
      + "for a draw. The highest total wins, and then the alphabet.",
  ]
}

pub fn spoiler_report(teller: Teller, method: Method, spoiler: Name) -> Text {
  recount = teller.without(spoiler)
  last = recount.final_count(method)
  (first, second) = (recount.winner(method), last.best_first(method)[1])
  (level, total) = (level_with(last, method, second), last.score(method, second))
  others = level.filter(it => it != first.label)
  chasing = if others.size == 1 {
    "{others[0]}’s {total}"
  } else {
    "{total} each for {series(others)}"
  }

  "{spoiler.label} is a spoiler. Recount without {spoiler.label}, and {first.label} wins instead of "
    + "{teller.winner(method).label}, with {counted(last.score(method, first), unit(method, recount.has_draw()))} to "
    + "{chasing}."
    + ties(recount, method).map(it => " In that recount, {it}").join("")
}

pub fn ties_in_other_recounts(teller: Teller, method: Method) -> List<Text> {
  winner = teller.winner(method)
  cleared = teller.rivals(winner)
    .filter(loser => teller.without(loser).winner(method) == winner)
    .map(loser => (loser, ties(teller.without(loser), method)))
  var notices = List<Text>()
  for (loser, found) in cleared {
    for tie in found {
      // She writes a tie down when she comes to the first loser whose recount has it.
      sharing = alphabet.filter(name => cleared.any(it => it.0 == name and it.1.has(tie)))
      if sharing[0] != loser { continue }
      who = series(sharing.map(it => "{it.label}")).replace(" and ", " or ")
      notices.push("If {who} withdraws, {tie}")
    }
  }

  notices
}

// She takes one member's paper out of the box, and counts the rest from the start.
pub fn if_home(teller: Teller, method: Method, member: Str, paper: Int) -> Text {
  if teller.papers.size == 1 { return "{member} is the only voter, and can’t stay home." }
  recount = Teller { ..teller, papers: teller.papers[..paper] + teller.papers[paper + 1..] }
  (before, after) = (teller.winner(method), recount.winner(method))
  answer = if after == before {
    "If {member} stayed home, {before.label} would still win."
  } else {
    "If {member} stayed home, {after.label} would win instead of {before.label}."
  }

  if ties(recount, method).is_empty() { return answer }
  "{answer} That count has a tie, which the alphabet settles."
}

// Why a method's winner is ahead of `loser`.
pub fn reason(teller: Teller, method: Method, loser: Name) -> Text {
  winner = teller.winner(method)
  (ours, theirs) = (teller.score(method, winner), teller.score(method, loser))
  var words = match method {
    :plurality => "Plurality reads only first choices, where {winner.label} has {ours} and {loser.label} has {theirs}."
    :runoff => runoff_reason(teller, winner, loser)
    :points => points_reason(teller, winner, loser)
    :approval => "Approval asks who is near enough, not who is nearer, and gives {winner.label} "
      + "{counted(ours, "tick")} to {loser.label}’s {theirs}."
    :head_to_head if ours > theirs and teller.beats(winner, loser) =>
      "Head-to-head, with nobody else to draw votes away, {defeat(teller, winner, loser)}."
    :head_to_head if teller.has_draw() => "Head-to-head, {winner.label} against {loser.label} "
      + "{if teller.draws(winner, loser) { "is drawn" } else { "goes" }} {scoreline(teller, winner, loser)}, "
      + "but every match counts, and {winner.label} has {counted(ours, "match point")} to {loser.label}’s {theirs}."
    :head_to_head =>
      "Head-to-head, {winner.label} against {loser.label} goes {scoreline(teller, winner, loser)}, "
        + "but every match counts, and {winner.label} wins {ours} to {loser.label}’s {theirs}."
  }

  last = teller.final_count(method)
  is_level = last.standing.has(loser) and last.score(method, loser) == last.score(method, winner)
  if is_level {
    words.add(" That leaves them level, so the alphabet decides.")
  }

  if method == :approval { words.add(unheard(teller, winner, loser)) }
  words
}

fn runoff_reason(teller: Teller, winner: Name, loser: Name) -> Text {
  if teller.votes(winner) > teller.papers.size / 2 {
    return "The runoff never gets to second choices, since {winner.label} starts with "
      + "{counted(teller.votes(winner), "vote")}, which is more than half."
  }

  rounds = teller.rounds()
  var passed = List<Name>()
  for i, round in rounds[..rounds.size - 1] {
    dropped = round.last()
    if dropped == loser {
      start = "The runoff drops {loser.label} in round {i + 1}, on {counted(round.votes(loser), "vote")}, "
        + "and being a later choice on other ballots is no help after that."
      level = level_with(round, :runoff, loser)
      if level.size == 1 { return start }
      return "{start} {series(level)} were level, so the alphabet decided who went."
    }

    passed.append(round.papers.filter(it => it.order[0] == dropped).map(it => it.order[1]))
  }

  if passed.is_empty() {
    return "In the runoff, no ballot is passed on, so it ends {teller.votes(winner)} to {teller.votes(loser)}."
  }

  (ours, theirs) = (passed.count(it => it == winner), passed.count(it => it == loser))
  "In the runoff, the ballots that are passed on add {counted(ours, "vote")} for {winner.label} and "
    + "{theirs} for {loser.label}, so it ends {teller.votes(winner) + ours} to {teller.votes(loser) + theirs}."
}

fn points_reason(teller: Teller, winner: Name, loser: Name) -> Text {
  if teller.votes(winner) > teller.votes(loser) or teller.beats(loser, winner) {
    return "Points weigh how far apart two names are on each ballot: "
      + "{gain(teller, winner, loser)}, and {gain(teller, loser, winner)}, "
      + "so it ends {teller.score(:points, winner)} to {teller.score(:points, loser)}."
  }

  lower = [winner, loser].map(
    name => teller.papers.filter(it => it.order[0] != name).sum(it => it.points(name))
  )
  "Points reward the lower places too, which bring {winner.label} {lower[0]} and {loser.label} "
    + "{lower[1]}, so it ends {teller.score(:points, winner)} to {teller.score(:points, loser)}."
}

fn gain(teller: Teller, one: Name, other: Name) -> Text {
  gaps = teller.papers.map(it => it.points(one) - it.points(other)).filter(gap => gap > 0)
  "{one.label} gains {counted(gaps.sum(), "point")} on {other.label} from {counted(gaps.size, "member")}"
}

fn unheard(teller: Teller, winner: Name, loser: Name) -> Text {
  backers = teller.among([winner, loser]).papers.filter(it => it.order[0] == loser)
  silent = backers.count(it => it.ticked.size != 1)
  if silent == 0 { return "" }
  if backers.size == 1 {
    return " The one voter who would rather have {loser.label} ticked both or neither."
  }

  " Of the {backers.size} who would rather have {loser.label}, {silent} ticked both or neither."
}

// Sets up maps with ties and spoilers, and compares the screen with the teller's papers.
import test_tabs
import ../reader { Section, finale, first_screen }
import ../rules/club
import ../rules/election { Election, Name }
import ../rules/lineup { Lineup }
import ../rules/map_code
import ../rules/method { Method }
import ../rules/samples { club_maps, sample_maps }
import ../rules/teller { Paper, Teller }
import ../words/minutes

with test_tabs

const titles: List<Text> = ["Plurality", "Runoff", "Points", "Approval", "Head-to-head"]

type Feature =
  | tie_for_first
  | tie_for_last
  | spoiler_and_recount_tie
  | two_spoilers
  | three_winners
  | two_draws
  | draw_and_spoiler
  | one_voter

fn has_feature(by_hand: Teller, feature: Feature) -> Bool {
  match feature {
    :tie_for_first => minutes.ties(by_hand, :head_to_head).size > 0
    :tie_for_last => minutes.ties(by_hand, :runoff).size > 0
    :spoiler_and_recount_tie => Method.all.any(
      it => by_hand.spoilers(it).size > 0 and minutes.ties_in_other_recounts(by_hand, it).size > 0
    )
    :two_spoilers => by_hand.spoilers(:points).size >= 2
    :three_winners => Set.of(Method.all.map(it => by_hand.winner(it))).size >= 3
    :two_draws => minutes.draws(by_hand, :head_to_head).any(it => it.starts_with("2 matches"))
    :draw_and_spoiler => by_hand.has_draw() and by_hand.spoilers(:head_to_head).size > 0
    :one_voter => by_hand.papers.size == 1 and by_hand.standing.size >= 3
  }
}

fn map_with(feature: Feature) -> Lineup {
  sample_maps().first_where(it => has_feature(Teller(it.election()), feature))
    else panic("the sample maps have every feature")
}

test "the screen agrees with the teller, under every method" {
  set_time_limit(120s)
  map = map_with(Feature.all[each(0..Feature.all.size)])
  by_hand = Teller(map.election())
  page = finale("/?{map_code.write_query(map)}")
  read_outcomes(page, by_hand)
  for method in Method.all {
    page.show(method)
    expect page.texts(".verdict") == [minutes.verdict(by_hand, method, map.reach)]
    read_tallies(page, by_hand, method)
    read_spoilers(page, by_hand, method)
    read_comparison(page, by_hand, method)
    read_ties(page, by_hand, method)
    page.click(".check")
    read_worksheet(page, by_hand, method, map.club.members.filter(it => not it.is_home))
    page.tab.press("escape")
  }
}

// For each method, three candidates who tie under it.
fn tied_trios() -> List<Election> {
  trios = club_maps(200).map(map => Lineup(map.candidates[..3].map(it => it.at)).election())
  Method.all.map(
    tied => trios.first_where(it => minutes.ties(Teller(it), tied).size > 0)
      else panic("the sample maps have a tie under every method")
  )
}

test "the first screen agrees with the teller, whichever method has a tie" {
  set_time_limit(120s)
  page = first_screen()
  for election in tied_trios() {
    for it in election.candidates { page.drag(it.name.name, it.at.x, it.at.y) }

    by_hand = Teller(election)
    read_outcomes(page, by_hand)
    expect page.texts(".tie").filter(it => not it.starts_with("Tied ballot"))
      == titled_ties(by_hand, Method.all)
    read_every_disagreement(page, by_hand)

    page.click(".check")
    for method in Method.all {
      page.show(method)
      read_worksheet(page, by_hand, method, club.usual_members)
    }

    page.tab.press("escape")
  }
}

test "nothing on the first screen is cut off, at any width and whichever method has a tie" {
  set_time_limit(120s)
  page = first_screen()
  for election in tied_trios() {
    for it in election.candidates { page.drag(it.name.name, it.at.x, it.at.y) }
    for width in [360, 600, 900, 1280] {
      page.tab.resize(width, 800)
      expect not page.tab.overflows_horizontally(page.find(".findings *"))
    }
  }
}

fn read_outcomes(page: Section, by_hand: Teller) {
  tiles = page.texts(".outcome")
  for i, method in Method.all {
    winner = by_hand.winner(method)
    total = by_hand.final_count(method).score(method, winner)
    expect tiles[i].starts_with("{titles[i]} {winner.label} {total} ")
    expect tiles[i].ends_with(" Tied")
      == minutes.ties(by_hand, method).any(it => it.contains("for first"))
  }
}

fn read_every_disagreement(page: Section, by_hand: Teller) {
  page.click("summary")
  expect page.texts(".disagreement").map(without_heading)
    == Method.all.flat_map(method => explanations(by_hand, method, Method.all[..Int(method)]))
  page.click("summary")
}

fn without_heading(paragraph: Text) -> Text { "{paragraph.cut_text(". ").1 else ""}" }

fn explanations(by_hand: Teller, method: Method, others: [Method]) -> List<Text> {
  winner = by_hand.winner(method)
  by_hand.rivals(winner).filter_map(rival => {
    theirs = others
      .filter(it => by_hand.winner(it) == rival)
      .map(it => minutes.reason(by_hand, it, winner))
    if theirs.is_empty() { return none }
    some("{theirs.join(" ")} {minutes.reason(by_hand, method, rival)}")
  })
}

fn titled_ties(by_hand: Teller, methods: [Method]) -> List<Text> {
  methods.flat_map(
    method => minutes.draws(by_hand, method).map(it => "{titles[Int(method)]} draw {it}")
      + minutes.ties(by_hand, method).map(it => "{titles[Int(method)]} tie {it}")
  )
}

// Each pass that the teller makes through the papers.
fn passes(by_hand: Teller, method: Method) -> List<Teller> {
  if method == :runoff { return by_hand.rounds() }
  if method != :head_to_head { return [by_hand] }
  var pairs = List<Teller>()
  for i, one in by_hand.standing {
    for other in by_hand.standing[i + 1..] { pairs.push(by_hand.among([one, other])) }
  }

  pairs
}

fn read_tallies(page: Section, by_hand: Teller, method: Method) {
  winner = by_hand.winner(method)
  expect page.texts("h3") == ["{winner.label} is president"]
  expect page.count(".crown") == 1 and page.count(".token.{winner.name} .crown") == 1
  if method != :runoff {
    expect page.texts(".bars li").map(it => it.words().list()[..2].join(" "))
      == scores(by_hand, method)
  }

  if method is :runoff | :head_to_head {
    expect page.texts(".figures .name")
      == passes(by_hand, method).flat_map(it => scores(it, :plurality))
  }
}

fn scores(by_hand: Teller, method: Method) -> List<Text> {
  by_hand.standing.map(it => "{it.label} {by_hand.score(method, it)}")
}

fn read_spoilers(page: Section, by_hand: Teller, method: Method) {
  names = by_hand.spoilers(method).map(it => it.0)
  expect page.texts(".spoiler")
    == names.map(it => "{minutes.spoiler_report(by_hand, method, it)} Withdraw {it.label}")
  expect page.count(".spoilers p:not(.spoiler, .tie, :has(button))") == Int(names.is_empty())
  expect Name.all.filter(it => page.count(".token.{it.name} .tag") == 1) == names
}

fn read_comparison(page: Section, by_hand: Teller, method: Method) {
  others = Method.all.filter(it => it != method)
  expect page.texts(".disagreement").map(without_heading) == explanations(by_hand, method, others)

  // Each other method is named once, with its winner, whether or not it agrees.
  headings = page.texts(".comparison p:not(.tie)").map(it => "{it.cut('.').0}")
  for other in others {
    naming = headings.filter(it => it.lower_ascii().contains(titles[Int(other)].lower_ascii()))
    expect naming.size == 1 and naming[0].contains("would elect {by_hand.winner(other).label}")
  }
}

fn read_ties(page: Section, by_hand: Teller, method: Method) {
  expect page.texts(".findings > .tie").filter(it => not it.starts_with("Tied ballot"))
    == minutes.draws(by_hand, method).map(it => "Draw {it}")
      + minutes.ties(by_hand, method).map(it => "Tie {it}")
  expect page.texts(".spoilers .tie")
    == minutes.ties_in_other_recounts(by_hand, method).map(it => "Recount tie {it}")

  expect page.texts(".comparison .tie")
    == titled_ties(by_hand, Method.all.filter(it => it != method))
}

// This reads the last round or match, since the first is what shows if picking one does nothing.
fn read_worksheet(page: Section, by_hand: Teller, method: Method, voters: [club.Member]) {
  pass = passes(by_hand, method).last() else panic("two are standing")
  if method is :runoff | :head_to_head { page.click("dialog .splits button:last-of-type") }

  var rows = List<Text>()
  piles = List.filled_by(voters.size, i => i).group_by(i => ballot_of(by_hand.papers[i], method))
  for ballot, pile in piles {
    just_these = Teller { ..pass, papers: pile.map(i => pass.papers[i]) }
    cells = marks(just_these, method).map(sum => match sum {
      0 => "–"
      _ if method == :points => "{pile.size} × {sum / pile.size} = {sum}"
      else => "{sum}"
    })

    rows.push("{ballot} {pile.map(i => voters[i].name).join(", ")} {pile.size} {cells.join(" ")}")
  }

  rows.push("Total {voters.size} {marks(pass, method).map(it => "{it}").join(" ")}")
  expect page.texts("th:not(.match-points *)")[2..] == pass.standing.map(it => "{it.label}")
  expect page.texts("tbody tr:not(.match-points *)").sorted() == rows.sorted()
  expect page.texts(".match-points tbody tr") == match_point_rows(by_hand, method)
}

fn match_point_rows(by_hand: Teller, method: Method) -> List<Text> {
  if method != :head_to_head or not by_hand.has_draw() { return [] }
  names = by_hand.standing
  wins = names.map(name => names.count(it => by_hand.beats(name, it)))
  draws = names.map(name => names.count(it => by_hand.draws(name, it)))
  [
    "Won 2 match points a win {wins.sum()} {sums(wins, 2)}",
    "Drawn 1 match point a draw {draws.sum() / 2} {sums(draws, 1)}",
    "Total {passes(by_hand, method).size} {names.map(it => "{by_hand.score(method, it)}").join(" ")}",
  ]
}

fn sums(numbers: [Int], worth: Int) -> Text {
  numbers.map(it => if it == 0 { "–" } else { "{it} × {worth} = {it * worth}" }).join(" ")
}

fn marks(pass: Teller, method: Method) -> List<Int> {
  pass.standing.map(it => if method == :head_to_head {
    pass.votes(it)
  } else {
    pass.score(method, it)
  })
}

fn ballot_of(paper: Paper, method: Method) -> Text {
  if method != :approval { return paper.order.map(it => "{it.label}").join(" › ") }
  if paper.ticked.is_empty() {
    "Blank"
  } else {
    paper.ticked.map(it => "{it.label}").sorted().join(" + ")
  }
}

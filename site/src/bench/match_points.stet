// The part of a head-to-head worksheet that turns wins and draws into match points.
import extra/data_table
import ../rules/election { Candidate, Election }
import ../rules/matches
import ./worksheet { Cell, Line, TableData }

must not panic

pub view MatchPoints(election: Election, draw_table: view(TableData)) {
  if not matches.has_draw(election) { return }
  <div class="match-points">
    <p>"Each match below gives 2 match points to its winner, or 1 to each side if it’s drawn."</p>
    draw_table(table_of(election))
  </div>
}

fn table_of(election: Election) -> TableData {
  (held, drawn) = (matches.all(election).size, matches.drawn(election).size)
  wins = election.candidates.map(it => cell_of(it, matches.wins(election, it), 2))
  draws = election.candidates.map(it => cell_of(it, matches.draws(election, it), 1))
  TableData {
    label: "Match points",
    lines: [
      Line { heading: "Won", detail: "2 match points a win", size: held - drawn, cells: wins },
      Line { heading: "Drawn", detail: "1 match point a draw", size: drawn, cells: draws },
      worksheet.total_of(held, matches.standings(election)),
    ],
    columns: worksheet.columns_of("Result", "Matches", election),
    one_page: data_table.Query { page_size: 3 },
  }
}

type Worth = Int where 1 <= it <= 2

fn cell_of(candidate: Candidate, times: Size, worth: Worth) -> Cell {
  if times == 0 { return Cell { name: candidate.name, figure: "–" } }
  Cell { name: candidate.name, factors: "{times} × {worth}", figure: "{times * worth}" }
}

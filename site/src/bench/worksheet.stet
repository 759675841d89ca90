// The ballots behind a count, laid out so that a reader can add them up.
import fields
import extra/data_table { Column }
import ../rules/count { Count, Marking }
import ../rules/election { Election, Name }
import ../rules/lineup { Lineup }
import ../rules/piles { Pile }
import ../rules/tally { Tally }
import ../words/prose { Prose }

must not panic

pub data Cell { key name: Name, factors: Text? = none, figure: Text }
pub data Line { heading: Text, detail: Text = "", size: Int, cells: List<Cell> }
pub Line is fields.Fields

// One of a worksheet's tables, with all that Stet's data table needs to draw it.
pub data TableData {
  label: Text,
  lines: List<Line>,
  columns: List<Column>,
  one_page: data_table.Query,
}

// `lineup` has everyone who's on the ballot, and `count` may be among only some of them.
// `draw_table` is passed in, since a file that imports it can't say `must not panic`.
pub view Worksheet(lineup: Lineup, count: Count, draw_table: view(TableData)) {
  live lines = piles.sort(lineup.club.voters(), lineup.election(), count.marking)
      .map(pile => line_of(pile, count))
    + [total_of(count.election.voters.size, count.tally())]

  // There's room for a pile for each member, and for the total.
  live one_page = data_table.Query { page_size: count.election.voters.size + 1 }

  <p>{instructions(count.marking)}</p>
  draw_table(TableData {
    label: "Piles of ballots",
    lines: @lines,
    columns: columns_of("Ballot", "Members", count.election),
    one_page: @one_page,
  })
}

// What one line has in one column.
pub view Entry(line: Line, field: Text) {
  match field {
    "heading" => <span class="ballot">
      <Prose text={line.heading}/> <small>{line.detail}</small>
    </span>
    "size" => "{line.size}"
    else => {
      for it in line.cells if it.name.name == field {
        if it.factors is some(factors) {
          <span class="factors">{factors}</span> " " <span class="product">"= {it.figure}"</span>
        } else {
          "{it.figure}"
        }
      }
    }
  }
}

table instructions(marking: Marking) -> Str {
  :first_choice => "Identical ballots share a row. Each goes to its highest name that has a column."
  :points       => "Identical ballots share a row. Each gives a name one point for every name after it."
  :approval     => "Identical ballots share a row. Each counts once for every name that it ticks."
}

pub fn columns_of(heading: Str, size: Str, election: Election) -> List<Column> {
  var columns: List<Column> = [
    data_table.column("heading", heading, sortable: false, cell_class: "wrap"),
    data_table.column("size", size, sortable: false),
  ]
  for candidate in election.candidates {
    columns.push(
      data_table.column(candidate.name.name, candidate.name.label, numeric: true, has_data: false)
    )
  }

  columns
}

fn line_of(pile: Pile, count: Count) -> Line {
  size = pile.members.size
  names = pile.ballot
    .map(name => "{name.label}")
    .join(if count.marking == :approval { " + " } else { " › " })
  cells = count.election.candidates.map(candidate => {
    marks = pile.marks(count, candidate)
    if marks == 0 {
      Cell { name: candidate.name, figure: "–" }
    } else if count.marking == :points {
      Cell { name: candidate.name, factors: "{size} × {marks / size}", figure: "{marks}" }
    } else {
      Cell { name: candidate.name, figure: "{marks}" }
    }
  })

  Line {
    heading: if names.is_empty() { "Blank" } else { names },
    detail: pile.members.map(it => it.name).join(", "),
    size,
    cells,
  }
}

pub fn total_of(size: Int, tally: Tally) -> Line {
  Line {
    heading: "Total",
    size,
    cells: tally.scores.map(it => Cell { name: it.name, figure: "{it.total}" }),
  }
}

// Hands a table of piles or of match points to Stet's data table. That isn't proved never to panic,
// so `must not panic` can't cover this file. Keep it this small, and work everything out in
// worksheet.stet and match_points.stet.
import extra/data_table
import ./worksheet { Entry, TableData }

pub view WorksheetTable(contents: TableData) {
  live table =
    data_table.table(contents.lines, line => line.heading, contents.columns, contents.one_page)

  <data_table.Table table={@table} label={contents.label} cards={false} cell={Entry}/>
}

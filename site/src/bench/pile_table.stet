// Hands a worksheet to Stet's data table. That isn't proved never to panic, so `must not panic`
// can't cover this file. Keep it this small, and work everything out in worksheet.stet.
import extra/data_table
import ./worksheet { Entry, Sheet }

pub view PileTable(sheet: Sheet) {
  live table = data_table.table(sheet.lines, line => line.heading, sheet.columns, sheet.one_page)

  <data_table.Table table={@table} label={sheet.label} cards={false} cell={Entry}/>
}

// An essay in which five voting methods count the same voters.
import site
import widgets/toasts
import ./bench/worksheet_table { WorksheetTable }
import ./essay/chapter { Chapter }
import ./essay/closing { Closing }
import ./essay/finale { Finale }
import ./essay/opening { Opening }
import ./link/copying { BrowserCopier, Copier }
import ./rules/method { Method }

// The toasts and the data table aren't proved never to panic, so this can't say `must not panic`.
// The files that don't use them do say so, which covers all that they import.
must only panic explicitly
must terminate

const config = site.Config { base: "./" }

with Copier = BrowserCopier {}

view Page() {
  <main>
    <Opening draw_table={WorksheetTable}/>
    for method in Method.all { <Chapter method={method}/> }
    <Finale/>
    <Closing/>
  </main>
  <toasts.ToastList/>
}

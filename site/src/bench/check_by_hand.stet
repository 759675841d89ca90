// The button that opens a count's worksheet.
import icons { Icon }
import widgets/dialog
import widgets/tabs
import ../rules/lineup { Lineup }
import ../rules/method { Method }
import ../words/phrases
import ./match_points { MatchPoints }
import ./pick { Pick }
import ./tallies
import ./worksheet { TableData, Worksheet }

must not panic

pub view CheckByHand(
  method: Method,
  lineup: Lineup,
  edit picked: Pick,
  draw_table: view(TableData),
) {
  <Opener method={method} lineup={lineup}>
    <Worksheets method={method} lineup={lineup} picked={edit @picked} draw_table={draw_table}/>
  </Opener>
}

// Where no method has been chosen, the reader chooses one in the dialog.
pub view CheckAnyMethod(lineup: Lineup, draw_table: view(TableData)) {
  var method = Method.plurality
  var picked = Pick.first

  <Opener method={@method} lineup={lineup}>
    <tabs.Tabs
      id="checked"
      aria-label="Method to check"
      items={Method.all}
      selected={@method}
      on.select={@method = value}
    >
      view label(tab) { {phrases.title(tab)} }
    </tabs.Tabs>
    <tabs.Panel id="checked">
      <Worksheets method={@method} lineup={lineup} picked={edit @picked} draw_table={draw_table}/>
    </tabs.Panel>
  </Opener>
}

view Opener(method: Method, lineup: Lineup, children: view()) {
  var is_open = false

  <button
    class="small check"
    disabled={method.counts(lineup.election()).is_empty()}
    on.click={@is_open = true}
  >
    <Icon name={icons.tally_5}/> "Check by hand"
  </button>
  if @is_open {
    <dialog.Dialog class="worksheet" aria-label="Check by hand" on.close={@is_open = false}>
      <header>
        <h3>"{phrases.title(method)}, counted by hand"</h3>
        <button on.click={@is_open = false}>"Close"</button>
      </header>
      children()
    </dialog.Dialog>
  }
}

// The reader can pick another round or match without leaving the dialog.
view Worksheets(method: Method, lineup: Lineup, edit picked: Pick, draw_table: view(TableData)) {
  live counts = method.counts(lineup.election())

  if method == :head_to_head {
    <MatchPoints election={lineup.election()} draw_table={draw_table}/>
  }
  <tallies.Splits method={method} counts={@counts} picked={edit @picked}/>
  if @counts.get(@picked.position(method, @counts)) is some(count) {
    <Worksheet lineup={lineup} count={count} draw_table={draw_table}/>
  }
}
